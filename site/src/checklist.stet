// The card that she takes outside, and on which she says what she found.
import icons { Icon }
import widgets/dialog { AlertDialog }
import ./logbook
import ./marks { LastSeen, VerdictBadge }
import ./plan { Plan }
import ./planning
import ./repair { Need }
import ./spare { Spare }
import ./station
import ./trip { Trip }
import ./words
import ./work { Step }

data Line { starts_at: Int, minutes: Int, step: Step }

// A trip's steps with their times. The legs of one walk share a line.
fn lines_of(trip: Trip) -> List<Line> {
  var lines = List<Line>(), elapsed = 0
  for step in trip.steps {
    if edit lines.last() is some(last)
        and last.step.effort() == :walking
        and step.effort() == :walking {
      last = Line { starts_at: last.starts_at, minutes: last.minutes + step.minutes(), step }
    } else {
      lines.push(Line { starts_at: elapsed, minutes: step.minutes(), step })
    }

    elapsed += step.minutes()
  }

  lines
}

pub view Checklist(plan: Plan, on.close) {
  var not_found = List<Int>()
  live current = logbook.bring_up_to_date(plan.trip, station.records)

  fn mark(serial: Int, is_found: Bool) {
    @not_found.retain(other => other != serial)
    if not is_found { @not_found.push(serial) }
  }

  fn log() {
    station.log_trip(plan.trip, @not_found)
    on.close()
  }

  <AlertDialog class="checklist" aria-label="Trip card" on.close={on.close()}>
    <h2 tabindex="-1" autofocus>
      "Trip card"
      if @current is some(trip) { ": {trip.outside_minutes} min outside" }
    </h2>
    if @current is some(trip) {
      limit = planning.terms.limit_minutes
      if trip.outside_minutes > limit {
        <p class="alert danger" role="alert">
          "This trip is now {trip.outside_minutes - limit} min over your limit of {limit}."
        </p>
      }
      <ol>
        for i, line in lines_of(trip) key i {
          task = words.step(line.step, station.records)
          <li data-effort={line.step.effort().name}>
            <span class="starts number">
              "{line.starts_at / 60}:{(line.starts_at % 60).zero_pad(2)}"
            </span>
            if line.step is :collect(_, spare)
                and plan.picks.first_where(pick => pick.spare.serial == spare.serial)
                  is some(pick) {
              <Find
                task={task}
                spare={spare}
                need={pick.need}
                is_found={not @not_found.has(spare.serial)}
                on.change={mark(spare.serial, value)}
              />
            } else {
              <span class="task">{task}</span>
            }
            <span class="takes number">"{line.minutes} min"</span>
          </li>
        }
      </ol>
      <p class="muted on-screen">
        "When you're back, untick any copy that wasn't there, and it will be struck from the records."
      </p>
      <p class="muted on-paper">"Tick each copy as you find it."</p>
    } else {
      <p class="alert warning" role="alert">
        "These copies have moved since this trip was planned, so it can't be logged."
      </p>
    }
    <footer>
      <button class="ghost" on.click={Window.print()}><Icon name={icons.printer}/>"Print"</button>
      <button on.click={on.close()}>"Not now"</button>
      <button class="primary" disabled={@current is none} on.click={log()}>"Log the trip"</button>
    </footer>
  </AlertDialog>
}

view Find(task: Str, spare: Spare, need: Need, is_found: Bool, on.change: Bool) {
  <div class="find">
    <label>
      <span class="blank on-paper"></span>
      <input
        class="on-screen"
        type="checkbox"
        aria-label="Found #{spare.serial}"
        checked={is_found}
        on.change={on.change(checked)}
      />
      <span class="task">{task}</span>
    </label>
    <VerdictBadge spare={spare}/>
    <small class="muted">
      <LastSeen spare={spare}/>"."
      if spare.part != need.part and need.part.alternative() is some(other) {
        <span class="alternative">" It stands in for {need.part.number}. {other.caveat}"</span>
      }
    </small>
  </div>
}

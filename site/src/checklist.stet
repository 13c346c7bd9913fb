// The card that she takes outside, and on which she says what she found.
import icons { Icon }
import widgets/dialog { Dialog }
import ./logbook
import ./marks { LastSeen, VerdictBadge }
import ./plan { Pick, Plan }
import ./station
import ./trip { Trip }
import ./words
import ./work { Step }

data Line { starts_at: Int, minutes: Int, step: Step }

// A trip's steps with their times. The legs of one walk share a line.
fn lines_of(trip: Trip) -> List<Line> {
  var lines = List<Line>(), elapsed = 0
  for step in trip.steps {
    if edit lines.last() is some(last)
        and last.step.effort() == :walking
        and step.effort() == :walking {
      last = Line { starts_at: last.starts_at, minutes: last.minutes + step.minutes(), step }
    } else {
      lines.push(Line { starts_at: elapsed, minutes: step.minutes(), step })
    }

    elapsed += step.minutes()
  }

  lines
}

pub view Checklist(plan: Plan, on.close) {
  var not_found = List<Int>()
  live is_current = logbook.are_in_place(plan.trip.fetched(), station.records)

  fn mark(serial: Int, is_found: Bool) {
    @not_found.retain(other => other != serial)
    if not is_found { @not_found.push(serial) }
  }

  fn log() {
    station.log_trip(plan.trip, @not_found)
    on.close()
  }

  <Dialog class="checklist" aria-label="Trip card" on.close={on.close()}>
    <h2 tabindex="-1" autofocus>"Trip card: {plan.trip.outside_minutes} min outside"</h2>
    if @is_current {
      <ol>
        for i, line in lines_of(plan.trip) key i {
          task = words.step(line.step, station.records)
          <li data-effort={line.step.effort().name}>
            <span class="starts number">
              "{line.starts_at / 60}:{(line.starts_at % 60).zero_pad(2)}"
            </span>
            if line.step is :collect(_, spare)
                and plan.picks.first_where(pick => pick.spare == spare) is some(pick) {
              <Find
                task={task}
                pick={pick}
                is_found={not @not_found.has(spare.serial)}
                on.change={mark(spare.serial, value)}
              />
            } else {
              <span class="task">{task}</span>
            }
            <span class="takes number">"{line.minutes} min"</span>
          </li>
        }
      </ol>
      <p class="muted">
        "When you're back, untick any copy that wasn't there, and it will be struck from the records."
      </p>
    } else {
      <p class="alert warning" role="alert">
        "These copies have moved since this trip was planned, so it can't be logged."
      </p>
    }
    <footer>
      <button class="ghost" on.click={Window.print()}><Icon name={icons.printer}/>"Print"</button>
      <button on.click={on.close()}>"Not now"</button>
      <button class="primary" disabled={not @is_current} on.click={log()}>"Log the trip"</button>
    </footer>
  </Dialog>
}

view Find(task: Str, pick: Pick, is_found: Bool, on.change: Bool) {
  spare = pick.spare

  <div class="find">
    <label>
      <input
        type="checkbox"
        aria-label="Found #{spare.serial}"
        checked={is_found}
        on.change={on.change(checked)}
      />
      <span class="task">{task}</span>
    </label>
    <VerdictBadge spare={spare}/>
    <small class="muted">
      <LastSeen spare={spare}/>"."
      if spare.part != pick.need.part and pick.need.part.alternative() is some(other) {
        <span class="alternative">" It stands in for {pick.need.part.number}. {other.caveat}"</span>
      }
    </small>
  </div>
}

// The card that she takes outside, and on which she says what she found.
import icons { Icon }
import widgets/dialog { AlertDialog }
import ./card { Card }
import ./commands
import ./logbook
import ./marks { LastSeen, VerdictBadge }
import ./open_card
import ./planning
import ./repair { Need }
import ./spare { Spare }
import ./station
import ./trip { Trip }
import ./words
import ./work { Step }

data Line { starts_at: Int, minutes: Int, step: Step }

// A trip's steps with their times. The legs of one walk share a line.
fn lines_of(trip: Trip) -> List<Line> {
  var lines = List<Line>(), elapsed = 0
  for step in trip.steps {
    if edit lines.last() is some(last)
        and last.step.effort() == :walking
        and step.effort() == :walking {
      last = Line { starts_at: last.starts_at, minutes: last.minutes + step.minutes(), step }
    } else {
      lines.push(Line { starts_at: elapsed, minutes: step.minutes(), step })
    }

    elapsed += step.minutes()
  }

  lines
}

// Each screen draws this where the focus should be once the card has gone.
pub view OpenCard() {
  if open_card.current is some(card) { <Checklist card={card}/> }
}

view Checklist(card: Card) {
  live current = logbook.trip_on(card, station.records)

  <AlertDialog class="checklist" aria-label="Trip card" on.close={open_card.close(card)}>
    <h2 tabindex="-1" autofocus>
      "Trip card"
      if @current is some(trip) { ": {trip.outside_minutes} min outside" }
    </h2>
    if card.digging is some(digging) { <p class="goal">"{words.digging(digging)}."</p> }
    if @current is some(trip) {
      limit = planning.terms.limit_minutes
      if trip.outside_minutes > limit {
        <p class="alert danger" role="alert">
          "This trip is now {trip.outside_minutes - limit} min over your limit of {limit}."
        </p>
      }
      <ol>
        for i, line in lines_of(trip) key i {
          task = words.step(line.step, station.records)
          <li data-effort={line.step.effort().name}>
            <span class="starts number">
              "{line.starts_at / 60}:{(line.starts_at % 60).zero_pad(2)}"
            </span>
            if line.step is :collect(_, spare)
                and card.copies.first_where(sought => sought.pick.spare.serial == spare.serial)
                  is some(sought) {
              <CopyTick
                task={task}
                spare={spare}
                need={sought.pick.need}
                is_found={sought.is_found}
                on.change={open_card.tick(spare.serial, value)}
              />
            } else {
              <span class="task">{task}</span>
            }
            <span class="takes number">"{line.minutes} min"</span>
          </li>
        }
      </ol>
      if card.digging is none {
        <p class="muted on-screen">
          "When you're back, untick any copy that wasn't there, and it will be struck from the records."
        </p>
        <p class="muted on-paper">"Tick each copy as you find it."</p>
      }
    } else if card.digging is not none {
      <p class="alert warning" role="alert">
        "The snow on record is that low already, so this trip can't be logged."
      </p>
    } else {
      <p class="alert warning" role="alert">
        "These copies have moved since this trip was planned, so it can't be logged."
      </p>
    }
    <footer>
      <button class="ghost" on.click={Window.print()}><Icon name={icons.printer}/>"Print"</button>
      <button on.click={open_card.close(card)}>"Not now"</button>
      <button class="primary" disabled={@current is none} on.click={commands.log_trip(card)}>
        "Log the trip"
      </button>
    </footer>
  </AlertDialog>
}

// The line for one copy, which she leaves ticked if it was there.
view CopyTick(task: Str, spare: Spare, need: Need, is_found: Bool, on.change: Bool) {
  <div class="tick">
    <label>
      <span class="blank on-paper"></span>
      <input
        class="on-screen"
        type="checkbox"
        aria-label="Found #{spare.serial}"
        checked={is_found}
        on.change={on.change(checked)}
      />
      <span class="task">{task}</span>
    </label>
    <VerdictBadge spare={spare}/>
    <small class="muted">
      <LastSeen spare={spare}/>"."
      if spare.part != need.part and need.part.alternative() is some(other) {
        <span class="alternative">" It stands in for {need.part.number}. {other.caveat}"</span>
      }
    </small>
  </div>
}

// Explains the figures, and offers a fresh start.
import widgets/dialog { Dialog }
import ./history
import ./parts { service_celsius }
import ./scheduler { most_pieces_for_best }
import ./spare { Sighting, aging_days, fresh_days }
import ./words
import ./work { dug_cm_a_minute, open_minutes, unpack_minutes }

pub view About(on.close) {
  fn start_over() {
    if await history.ask_to_start_over() { await on.close() }
  }

  <Dialog class="about" aria-label="How it works" on.close={on.close()}>
    <h2 tabindex="-1" autofocus>"How it works"</h2>
    <p>
      "It's winter at the South Pole, and the telescope is broken. Its spares are in boxes, in crates, under the snow. "
      "List what the repair needs and how long you can stay out, and follow the schedule or pick a single trip. "
      "Click any crate, or the station, to see what's inside."
    </p>
    <dl>
      <dt data-effort="walking">"Walk"</dt>
      <dd>"Out to the farthest stack of the trip, and back."</dd>
      <dt data-effort="digging">"Dig"</dt>
      <dd>"Down to the lid of the lowest crate, at {dug_cm_a_minute} cm a minute."</dd>
      <dt data-effort="unstacking">"Unstack"</dt>
      <dd>"Every crate on top is lifted off first, and put back afterward."</dd>
      <dt data-effort="searching">"Search"</dt>
      <dd>
        "It takes {open_minutes} min for a crate and {unpack_minutes} for a box. "
        "A copy takes {Sighting.fresh.search_minutes} min if it was seen within {fresh_days} days, "
        "{Sighting.aging.search_minutes} within {aging_days} days, and {Sighting.stale.search_minutes} after that."
      </dd>
      <dt data-effort="warming">"Warm"</dt>
      <dd>
        "Indoors and sealed, up to {words.celsius(service_celsius)}. Heavy parts from cold crates take longest."
      </dd>
    </dl>
    <p>
      "A trip counts shared work once. Trips that get more of the list come first, and then those with what you favor. "
      "A copy is "
      <strong>"dependable"</strong>
      " only if it has never been stored below its rating, and has been seen within {aging_days} days."
    </p>
    <p>
      <strong>"The whole repair"</strong>
      " is one schedule of all the trips, judged in the same way, with fewer trips counting before fewer crates. "
      "For up to {most_pieces_for_best} pieces it's the best schedule there is. "
      "It's made again whenever anything changes."
    </p>
    <dl>
      <dt data-effort="walking">"Rests"</dt>
      <dd>
        "Each scheduled trip starts as soon as you've rested from the one before, or from the last that you logged. "
        "Parts go on warming meanwhile. The single trips below the schedule don't wait for a rest."
      </dd>
      <dt data-effort="digging">"Digging trips"</dt>
      <dd>
        "If snow puts a trip to one stack over your limit, you first go out just to dig, as few times as it takes. "
        "You dig for as long as the limit allows, but no lower than the lid that you'll open. Dug snow stays dug."
      </dd>
    </dl>
    <p>
      <strong>"Lost"</strong>
      " copies are those that you unticked on a trip card or marked “It isn't there”. "
      "They're listed in “All stock”, and count for nothing until you record the box that one turned up in. "
      "That takes no time, and the copy is back under its old serial, seen today. "
      "It counts as stored in the coldest place that this box has been in, from the loss to the find, unless its own record is colder. "
      "It has the warming to do that this place calls for, or what it had when it was lost if that's longer. "
      "That can mark a sound copy that was put in the box later, and it misses any cold that the copy met outside that box."
    </p>
    <p class="muted">"The stock and the times are made up. Your changes stay in this browser."</p>
    <footer>
      <button class="ghost" on.click={await start_over()}>"Reset the station"</button>
      <button class="primary" on.click={on.close()}>"Close"</button>
    </footer>
  </Dialog>
}

// Every copy that could meet each need, with the quickest to get into service first.
import ./marks { EffortBar, EffortKey, LastSeen, VerdictBadge }
import ./parts { Part }
import ./place_sheet { look_in }
import ./ranking { Ranked, rank_copies }
import ./repair { Need }
import ./station
import ./words

pub view CopiesPanel() {
  <section class="panel" aria-labelledby="copies-title">
    <header>
      <h2 id="copies-title">"Every copy, ranked by time to service"</h2>
      <EffortKey/>
    </header>
    for need in station.repair.needs { <Ranking need={need}/> }
  </section>
}

view Ranking(need: Need) {
  live rows = rank_copies(need, station.spares, station.records.drifts)
  live longest = @rows.map(row => row.service_minutes()).max() else 0

  <section class="ranking" aria-label="Copies of {need.part.label}">
    <h3>
      {need.part.label} " "
      <small class="muted">
        {rating(need.part)}
        if need.takes_alternative and need.part.alternative() is some(other) {
          <span class="stand-in">" or {rating(other.part)}"</span>
        }
      </small>
    </h3>
    if @rows.is_empty() { <p class="muted">"The records have no copy of this."</p> }
    <ol>
      for row in @rows key row.spare.serial { <CopyRow need={need} row={row} scale={@longest}/> }
    </ol>
  </section>
}

fn rating(part: Part) -> Text { "{part.number} (rated to {words.celsius(part.rating)})" }

view CopyRow(need: Need, row: Ranked, scale: Int) {
  spare = row.spare

  <li class="copy" class.too-cold={row.is_too_cold()}>
    <div>
      <button class="link home" data-tip={words.efforts(row.trip)} on.click={look_in(spare.place)}>
        {words.place(spare.place)}
      </button>
      <span class="serial muted">" #{spare.serial}"</span>
      <small>
        {station.records.boxes[spare.box].label}
        if spare.part != need.part { <span class="alternative">{spare.part.label}</span> }
      </small>
    </div>
    <div class="effort">
      <EffortBar trip={row.trip} warm_minutes={row.warm_minutes()} scale={scale}/>
      <small class="obstacles">{words.obstacles(row.trip)}</small>
    </div>
    <div class="time">
      <strong>{words.duration(row.service_minutes())}</strong>
      <small>
        "{row.trip.outside_minutes} min out, {words.duration(row.warm_minutes())} to warm"
      </small>
    </div>
    <div class="trust">
      <VerdictBadge spare={spare}/>
      <small><LastSeen spare={spare}/></small>
    </div>
  </li>
}

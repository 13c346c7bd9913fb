// The copies that weren't where the records said, any of which may turn up again.
import ./find_form { FindForm }
import ./records { Loss }
import ./station
import ./words

pub view LostList() {
  if station.records.lost.is_empty() { return }

  <section class="panel lost" aria-labelledby="lost-title" tabindex="-1">
    <h2 id="lost-title">"Lost"</h2>
    <ul>
      for loss in station.records.lost key loss.entry.serial { <LostCopy loss={loss}/> }
    </ul>
  </section>
}

view LostCopy(loss: Loss) {
  var is_finding = false

  entry = loss.entry

  <li tabindex="-1">
    <div class="what">
      <span>{entry.part.label}" "<span class="serial muted">"#{entry.serial}"</span></span>
      <small class="muted">
        "Missing from “{station.records.boxes[entry.box].label}” since "
        <span class="when">{words.clock(loss.lost_at)}</span>
      </small>
    </div>
    if @is_finding {
      <div class="finding"><FindForm loss={loss} on.close={@is_finding = false}/></div>
    } else {
      <button
        class="small"
        aria-label="It turned up… #{entry.serial}"
        on.click={@is_finding = true}
      >
        "It turned up…"
      </button>
    }
  </li>
}

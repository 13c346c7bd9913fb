// What the records say is in one crate, or indoors, and the ways to correct them.
import icons { Icon }
import widgets/dialog { Sheet }
import ./berm { Crate, Place, deepest_drift_cm }
import ./commands
import ./marks { LastSeen, VerdictBadge }
import ./move_form { MoveForm }
import ./records { bench }
import ./spare { Spare }
import ./station
import ./words

var shown: Place? = none

pub fn look_in(place: Place) { @shown = place }

pub view PlaceSheet() {
  place = @shown else return
  boxes = station.records.boxes

  <Sheet side={:right} class="place" aria-label={words.place(place)} on.close={@shown = none}>
    <header>
      <h2>{words.place(place)}</h2>
      <button class="ghost icon" aria-label="Close" on.click={@shown = none}>
        <Icon name={icons.x}/>
      </button>
    </header>
    match place {
      :crate(crate) => <CrateFacts crate={crate}/>
      :indoors => <p class="facts">"The heated station, at {words.celsius(place.low())}."</p>
    }
    <div class="boxes" tabindex="-1">
      for number, box in boxes key number {
        if box.place == place { <BoxContents box={number}/> }
      }
      if not boxes.any(box => box.place == place) {
        <p class="empty">"There are no boxes in this crate."</p>
      }
    </div>
  </Sheet>
}

view CrateFacts(crate: Crate) {
  depth = station.records.drifts.at(crate.stack)
  on_top = Crate.all.filter(other => other.is_on_top_of(crate)).map(other => other.label())
  snow = depth - crate.lid_height_cm()

  <p class="facts">
    "{crate.lining.label}, and down to {words.celsius(crate.lining.low)} inside. "
    if on_top.is_empty() { "It's on top of its stack" } else { "It's under {words.series(on_top)}" }
    if snow > 0 {
      ", with its lid {snow} cm below the snow."
    } else {
      ", with its lid clear of the snow."
    }
  </p>
  <label>
    "Snow at stack {crate.stack.letter}, in cm"
    <input
      type="number"
      min="0"
      max={deepest_drift_cm}
      value={depth}
      on.change={commands.set_drift(crate.stack, value)}
    />
  </label>
}

view BoxContents(box: Size) {
  var is_moving = false
  live contents = station.spares.filter(spare => spare.box == box)

  label = station.records.boxes[box].label

  <section class="box" aria-label={label} tabindex="-1">
    <header>
      <h3>
        <Icon name={if box == bench { icons.wrench } else { icons.package }}/>{label}
      </h3>
      if box != bench and not @is_moving {
        <button class="small" aria-label="Move {label}" on.click={@is_moving = true}>
          "Move box…"
        </button>
      }
    </header>
    if @is_moving {
      <MoveForm box={box} contents={@contents} on.close={@is_moving = false}/>
    }
    if @contents.is_empty() { <p class="muted">"Empty."</p> }
    <ul>
      for spare in @contents { <SpareRow spare={spare}/> }
    </ul>
  </section>
}

view SpareRow(spare: Spare) {
  <li>
    <span class="part">{spare.part.label}</span>
    <VerdictBadge spare={spare}/>
    <small class="muted">
      "#{spare.serial} · "<LastSeen spare={spare}/><br/>
      <span class="history">{words.cold_history(spare)}</span>
      if spare.place == :indoors and spare.warm_minutes > 0 {
        <br/><span class="warming">"Warm in {words.duration(spare.warm_minutes)}"</span>
      }
    </small>
    <div class="corrections">
      <button
        class="ghost icon small"
        aria-label="Saw #{spare.serial} today"
        data-tip="I saw it today"
        disabled={spare.days_unseen == 0}
        on.click={commands.mark_seen(spare.serial)}
      >
        <Icon name={icons.eye}/>
      </button>
      <button
        class="ghost icon small"
        aria-label="#{spare.serial} isn't there"
        data-tip="It isn't there"
        on.click={commands.lose(spare.serial)}
      >
        <Icon name={icons.search_x}/>
      </button>
    </div>
  </li>
}

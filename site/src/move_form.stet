// Records that a box has moved, after saying what the new place would do to its contents.
import ./berm { Crate, Place }
import ./commands
import ./spare { Spare }
import ./station
import ./words

pub view MoveForm(box: Size, contents: [Spare], on.close) {
  // With no crate, the box goes indoors.
  var crate: Crate? = none
  live destination = if @crate is some(crate) { Place.crate(crate) } else { Place.indoors }
  live harmed = contents.filter(spare => spare.would_be_harmed_at(@destination))

  fn move() {
    commands.move_box(box, @destination)
    on.close()
  }

  <form on.submit={move()}>
    <label>
      "Move it to"
      <select value={edit @crate} autofocus>
        <option value="">"Indoors"</option>
        for choice in Crate.all {
          <option value={choice.name}>
            "Crate {choice.label()}, {words.celsius(choice.lining.low)}"
          </option>
        }
      </select>
    </label>
    if not @harmed.is_empty() {
      <p class="alert danger" role="alert">
        "That's too cold for {words.series(@harmed.map(spare => "#{spare.serial}"))}, which would never count as dependable again."
      </p>
    }
    <div class="row">
      <button type="button" class="small end" on.click={on.close()}>"Cancel"</button>
      <button
        class="small"
        class.primary={@harmed.is_empty()}
        class.danger={not @harmed.is_empty()}
        disabled={@destination == station.records.boxes[box].place}
      >
        "Record the move"
      </button>
    </div>
  </form>
}

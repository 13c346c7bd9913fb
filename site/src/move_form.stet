// Records that a box has moved, after saying what the new place would do to its contents.
import ./berm { Crate, Place }
import ./commands
import ./form_footer { FormFooter }
import ./spare { Spare }
import ./station
import ./words

pub view MoveForm(box: Size, contents: [Spare], on.close) {
  // With no crate, the box goes indoors.
  var crate: Crate? = none
  live destination = if @crate is some(crate) { Place.crate(crate) } else { Place.indoors }

  fn move() {
    commands.move_box(box, @destination)
    on.close()
  }

  <form on.submit={move()}>
    <label>
      "Move it to"
      <select value={edit @crate} autofocus>
        <option value="">"Indoors"</option>
        for choice in Crate.all {
          <option value={choice.name}>
            "Crate {choice.label()}, {words.celsius(choice.lining.low)}"
          </option>
        }
      </select>
    </label>
    <FormFooter
      warning={warning_for(contents, @destination)}
      submit_label="Record the move"
      is_disabled={@destination == station.records.boxes[box].place}
      on.cancel={on.close()}
    />
  </form>
}

fn warning_for(contents: [Spare], to: Place) -> Text? {
  harmed = contents.filter(spare => spare.part.would_be_harmed_at(to, spare.coldest))
  if harmed.is_empty() { return none }
  "That's {words.too_cold_for(harmed.map(spare => spare.serial))}"
}

// Records where a lost copy turned up, after saying what that box's cold would do to it.
import ./commands
import ./records { Loss, bench }
import ./station
import ./words

pub view FindForm(loss: Loss, on.close) {
  var box: Size = loss.entry.box

  (entry, boxes) = (loss.entry, station.records.boxes)
  choices = List.filled_by(boxes.size, number => number)

  <form on.submit={commands.find(entry.serial, @box)}>
    <label>
      "It turned up in"
      <select value={edit @box} autofocus>
        for choice in choices.sorted_by(number => (number != bench, boxes[number].label[..])) {
          <option value={choice}>
            "{boxes[choice].label}, {words.in_place(boxes[choice].place)}"
          </option>
        }
      </select>
    </label>
    coldest = station.records.coldest_since(loss, @box)
    is_harmed = entry.would_be_harmed_at(coldest)
    if is_harmed {
      <p class="alert danger" role="alert">
        if entry.would_be_harmed_at(boxes[@box].place) {
          "That's too cold for #{entry.serial}, which would never count as dependable again."
        } else {
          "That box has been too cold for #{entry.serial}, which would never count as dependable again. "
          "It was {words.in_place(coldest)} while the copy was lost."
        }
      </p>
    }
    <div class="row">
      <button type="button" class="small end" on.click={on.close()}>"Cancel"</button>
      <button class="small" class.primary={not is_harmed} class.danger={is_harmed}>
        "Record the find"
      </button>
    </div>
  </form>
}

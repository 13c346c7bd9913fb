// Records where a lost copy turned up, after saying what that box's cold would do to it.
import ./commands
import ./form_footer { FormFooter }
import ./records { Entry, Loss, Records, bench }
import ./station
import ./words

pub view FindForm(loss: Loss, on.close) {
  var box: Size = loss.entry.box

  (entry, boxes) = (loss.entry, station.records.boxes)
  choices = List.filled_by(boxes.size, number => number)

  <form on.submit={commands.find(entry.serial, @box)}>
    <label>
      "It turned up in"
      <select value={edit @box} autofocus>
        for choice in choices.sorted_by(number => (number != bench, boxes[number].label[..])) {
          <option value={choice}>
            "{boxes[choice].label}, {words.in_place(boxes[choice].place)}"
          </option>
        }
      </select>
    </label>
    <FormFooter
      warning={warning_for(loss, @box, station.records)}
      submit_label="Record the find"
      on.cancel={on.close()}
    />
  </form>
}

// It only gives the box's past as the reason if the place where the box is now would do no harm.
fn warning_for(loss: Loss, box: Size, records: Records) -> Text? {
  Entry { serial, part, coldest, .. } = loss.entry
  too_cold = words.too_cold_for([serial])
  if part.would_be_harmed_at(records.boxes[box].place, coldest) { return "That's {too_cold}" }

  worst = records.coldest_since(loss, box)
  if not part.would_be_harmed_at(worst, coldest) { return none }
  "That box has been {too_cold} It was {words.in_place(worst)} while the copy was lost."
}

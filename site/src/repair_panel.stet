// Where she lists what the repair needs.
import icons { Icon }
import widgets/combobox { Combobox }
import ./commands
import ./part_search
import ./parts { Part }
import ./repair { Fault, Need, Repair, max_pieces }
import ./station

pub view RepairPanel() {
  <section class="panel repair" aria-labelledby="repair-title" tabindex="-1">
    <header>
      <h2 id="repair-title">"The repair needs"</h2>
      if not station.repair.needs.is_empty() {
        <button class="ghost small" on.click={commands.begin_repair(Repair.empty())}>
          "Clear list"
        </button>
      }
    </header>
    if station.repair.is_full() {
      <p class="muted" role="status">"The list is full, at {max_pieces} pieces."</p>
    } else {
      <PartSearch/>
    }
    <ul class="needs">
      for need in station.repair.needs { <NeedRow need={need}/> }
    </ul>
    <div class="faults" role="group" aria-label="Example repairs">
      <small class="muted">"Or start from a fault"</small>
      for fault in Fault.all {
        <button
          class="small"
          aria-pressed={station.repair == fault.repair()}
          on.click={commands.begin_repair(fault.repair())}
        >
          {fault.label}
        </button>
      }
    </div>
  </section>
}

view PartSearch() {
  var typed = ""

  fn pick(part: Part) {
    commands.add_piece(part)
    @typed = ""
  }

  <Combobox
    aria-label="Add a part"
    placeholder="Add a part, by name or number"
    text={@typed}
    options={part_search.search(@typed)}
    mode={:auto_highlight}
    no_options="No part in the catalog matches that."
    on.input={@typed = value}
    on.pick={pick(value)}
  >
    view row(part) {
      <span class="part-option">{part.label} <small class="muted">{part.number}</small></span>
    }
  </Combobox>
}

view NeedRow(need: Need) {
  <li class="need">
    <strong>{need.part.label}</strong>
    <div class="stepper">
      <button
        class="ghost icon small"
        aria-label="One fewer {need.part.label}"
        on.click={commands.remove_piece(need.part)}
      >
        <Icon name={if need.quantity == 1 { icons.trash_2 } else { icons.minus }}/>
      </button>
      <span class="number">"{need.quantity}"</span>
      <button
        class="ghost icon small"
        aria-label="One more {need.part.label}"
        disabled={station.repair.is_full()}
        on.click={commands.add_piece(need.part)}
      >
        <Icon name={icons.plus}/>
      </button>
    </div>
    if need.part.alternative() is some(other) {
      <label data-tip={other.caveat}>
        <input
          type="checkbox"
          data-tip={other.caveat}
          checked={need.takes_alternative}
          on.change={commands.allow_alternative(need.part, checked)}
        />
        "or {other.part.label}"
      </label>
    }
  </li>
}

// Where she says how long she can stay out, how long she rests, and what matters most to her.
import ./plan { Favor, longest_limit, longest_rest, rest_step, shortest_limit }
import ./planning

pub view TermsPanel() {
  terms = planning.terms

  <section class="panel" aria-labelledby="terms-title">
    <header>
      <h2 id="terms-title">"Limit on time outside"</h2>
      <output for="limit" class="number">"{terms.limit_minutes} min"</output>
    </header>
    <input
      id="limit"
      type="range"
      aria-label="Minutes outside"
      min={shortest_limit}
      max={longest_limit}
      step="5"
      value={terms.limit_minutes}
      on.input={planning.set_limit(value)}
    />
    <header>
      <label for="rest">"Rest between trips"</label>
      <output for="rest" class="number">"{terms.rest_minutes} min"</output>
    </header>
    <input
      id="rest"
      type="range"
      min="0"
      max={longest_rest}
      step={rest_step}
      value={terms.rest_minutes}
      on.input={planning.set_rest(value)}
    />
    <label>
      "Favor"
      <select value={terms.favor} on.change={planning.set_favor(value)}>
        for favor in Favor.all { <option value={favor.name}>{favor.label}</option> }
      </select>
    </label>
    <label>
      <input
        type="checkbox"
        role="switch"
        checked={terms.allows_too_cold}
        on.change={planning.allow_too_cold(checked)}
      />
      "Risk parts stored too cold"
    </label>
  </section>
}

// Where she says how long she can stay out, and what matters most to her.
import ./plan { Favor, longest_limit, shortest_limit }
import ./planning

pub view TermsPanel() {
  terms = planning.terms

  <section class="panel" aria-labelledby="terms-title">
    <header>
      <h2 id="terms-title">"Limit on time outside"</h2>
      <output for="limit" class="number">"{terms.limit_minutes} min"</output>
    </header>
    <input
      id="limit"
      type="range"
      aria-label="Minutes outside"
      min={shortest_limit}
      max={longest_limit}
      step="5"
      value={terms.limit_minutes}
      on.input={planning.set_limit(value)}
    />
    <label>
      "Favor"
      <select value={terms.favor} on.change={planning.set_favor(value)}>
        for favor in Favor.all { <option value={favor.name}>{favor.label}</option> }
      </select>
    </label>
    <label>
      <input
        type="checkbox"
        role="switch"
        checked={terms.allows_too_cold}
        on.change={planning.allow_too_cold(checked)}
      />
      "Risk parts stored too cold"
    </label>
  </section>
}

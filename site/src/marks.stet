// The small marks that several parts of the page share.
import ./spare { Spare }
import ./trip { Trip }
import ./words
import ./work { Effort }

pub view VerdictBadge(spare: Spare) {
  verdict = spare.verdict()

  <span
    class="badge verdict"
    class.success={verdict == :dependable}
    class.warning={verdict == :unconfirmed}
    class.danger={verdict == :too_cold}
    data-tip={words.cold_history(spare)}
  >
    {verdict.label}
  </span>
}

pub view LastSeen(spare: Spare) {
  <span class="seen" data-sighting={spare.sighting().name}>
    "Seen {words.days_ago(spare.days_unseen)}"
  </span>
}

// A bar of a trip's work and then its warming. The whole width stands for `scale` minutes.
pub view EffortBar(trip: Trip, warm_minutes: Int = 0, scale: Int) {
  <span class="effort-bar" aria-hidden="true">
    for effort in Effort.all {
      <Segment
        kind={effort.name}
        label={effort.label}
        minutes={trip.minutes_of(effort)}
        scale={scale}
      />
    }
    <Segment kind="warming" label="Warm" minutes={warm_minutes} scale={scale}/>
  </span>
}

view Segment(kind: Str, label: Str, minutes: Int, scale: Int) {
  if minutes > 0 {
    <span
      data-effort={kind}
      data-tip="{label} {words.duration(minutes)}"
      style.width="{F64(1000 * minutes / scale) / 10.0}%"
    ></span>
  }
}

pub view EffortKey() {
  <ul class="effort-key">
    for effort in Effort.all { <li data-effort={effort.name}>{effort.label}</li> }
    <li data-effort="warming">"Warm"</li>
  </ul>
}

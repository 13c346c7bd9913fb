// The picture of the berm, with the controls that act the selected trip out on it.
import icons { Icon }
import ./outing { Outing }
import ./panorama { Panorama, PanoramaKey }
import ./planning
import ./scene { scene_at }
import ./station
import ./trip { Trip }
import ./words

const time_per_minute = 400ms

// A rehearsal that has been asked for, and hasn't begun yet.
var is_cued = false
var cues = 0

// Brings a scheduled trip into the picture, and plays it from the start.
pub fn rehearse(outing: Outing) {
  planning.select_outing(outing)
  @is_cued = true
  @cues += 1
  Window.scroll_into_view("theater")
}

pub view Theater() {
  var minute = 0
  var is_playing = false
  live drifts = planning.selected_outing?.before.drifts else station.records.drifts
  live trip = planning.selected_outing?.trip else planning.selected?.trip else Trip([], @drifts)
  live scene = scene_at(@trip, @drifts, @minute)

  task rewind {
    restart on @trip, @cues

    (@minute, @is_playing) = (0, @is_cued)
    @is_cued = false
  }

  // It ends back at minute 0, where the picture shows the whole trip's work at once.
  task play {
    run while @is_playing
    restart on @cues

    while @minute < @trip.outside_minutes {
      @minute += 1
      await sleep(time_per_minute)
    }

    await sleep(2 * time_per_minute)
    (@minute, @is_playing) = (0, false)
  }

  <section id="theater" class="theater" class.playing={@is_playing} aria-label="The selected trip">
    <Panorama trip={@trip} scene={@scene}/>
    <footer>
      if not @trip.steps.is_empty() {
        <div class="player">
          <button class="small" on.click={@is_playing = not @is_playing}>
            <Icon name={if @is_playing { icons.pause } else { icons.play }}/>
            if @is_playing { "Pause" } else { "Rehearse" }
          </button>
          <Subject/>
          <Timeline
            trip={@trip}
            minute={@minute}
            on.seek={(@minute, @is_playing) = (value, false)}
          />
          <p class="caption">
            if @scene.step is some(step) {
              <span class="muted number">"Min {@minute} · "</span>
              {words.step(step, station.records)}
            } else {
              <span class="muted">"Watch the trip, or drag through it"</span>
            }
          </p>
        </div>
      }
      <PanoramaKey/>
    </footer>
  </section>
}

// Which trip is in the picture, since the schedule and the shortlist both put theirs there.
view Subject() {
  <span class="subject badge">
    if planning.selected_outing is some(outing) {
      "The trip on {words.clock(outing.starts_at())}"
    } else {
      "A single trip"
    }
  </span>
}

view Timeline(trip: Trip, minute: Int, on.seek: Int) {
  <div class="timeline">
    <div class="steps" aria-hidden="true">
      for i, step in trip.steps key i {
        <span data-effort={step.effort().name} style.flex-grow={step.minutes()}></span>
      }
    </div>
    <input
      type="range"
      aria-label="Minute of the trip"
      min="0"
      max={trip.outside_minutes}
      value={minute}
      on.input={on.seek(value)}
    />
  </div>
}

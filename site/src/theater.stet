// The picture of the berm, with the controls that act the selected trip out on it.
import icons { Icon }
import ./panorama { Panorama, PanoramaKey }
import ./planning
import ./scene { scene_at }
import ./station
import ./trip { Trip }
import ./words

const time_per_minute = 400ms

pub view Theater() {
  var minute = 0
  var is_playing = false
  live trip = planning.selected?.trip else Trip([], station.records.drifts)
  live scene = scene_at(@trip, station.records.drifts, @minute)

  task rewind {
    restart on @trip

    (@minute, @is_playing) = (0, false)
  }

  // It ends back at minute 0, where the picture shows the whole trip's work at once.
  task play {
    run while @is_playing

    while @minute < @trip.outside_minutes {
      @minute += 1
      await sleep(time_per_minute)
    }

    await sleep(2 * time_per_minute)
    (@minute, @is_playing) = (0, false)
  }

  <section class="theater" class.playing={@is_playing} aria-label="The selected trip">
    <Panorama trip={@trip} scene={@scene}/>
    <footer>
      if not @trip.steps.is_empty() {
        <div class="player">
          <button class="small" on.click={@is_playing = not @is_playing}>
            <Icon name={if @is_playing { icons.pause } else { icons.play }}/>
            if @is_playing { "Pause" } else { "Rehearse" }
          </button>
          <Timeline
            trip={@trip}
            minute={@minute}
            on.seek={(@minute, @is_playing) = (value, false)}
          />
          <p class="caption">
            if @scene.step is some(step) {
              <span class="muted number">"Min {@minute} · "</span>
              {words.step(step, station.records)}
            } else {
              <span class="muted">"Watch the trip, or drag through it"</span>
            }
          </p>
        </div>
      }
      <PanoramaKey/>
    </footer>
  </section>
}

view Timeline(trip: Trip, minute: Int, on.seek: Int) {
  <div class="timeline">
    <div class="steps" aria-hidden="true">
      for i, step in trip.steps key i {
        <span data-effort={step.effort().name} style.flex-grow={step.minutes()}></span>
      }
    </div>
    <input
      type="range"
      aria-label="Minute of the trip"
      min="0"
      max={trip.outside_minutes}
      value={minute}
      on.input={on.seek(value)}
    />
  </div>
}

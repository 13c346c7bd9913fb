// The picture of the berm, and what goes with it.
import ./panorama { Panorama, PanoramaKey }
import ./planning
import ./station
import ./trip { Trip }

pub view Theater() {
  live trip = planning.selected?.trip else Trip([], station.records.drifts)

  <section class="theater" aria-label="The selected trip">
    <Panorama trip={@trip}/>
    <footer><PanoramaKey/></footer>
  </section>
}

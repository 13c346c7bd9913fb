// The picture of the berm, with the selected trip's work marked on it.
import page
import ./berm { Crate, Drifts, Lining, Place, Stack }
import ./layout { crate_height, crate_width, door_x, ground, height_y, stack_x }
import ./place_sheet { look_in }
import ./scene { Scene }
import ./scenery { Backdrop, Paints, StationBuilding }
import ./station
import ./technician { Technician }
import ./trip { Trip }
import ./words

const pit_width = 96

pub view Panorama(trip: Trip, scene: Scene) {
  // On a narrow screen the picture scrolls, so this keeps her in view.
  task follow_technician {
    restart on scene.at

    frame = page.rect("#berm") else return
    picture = page.rect("#berm > svg") else return
    x = F64(layout.standing_x(scene.at)) * picture.width / F64(layout.picture_width)
    Window.scroll("berm", (x - frame.width / 3.0).to_int_clamped(0, layout.picture_width), 0)
  }

  drifts = scene.drifts
  snow = layout.snow_path(drifts)

  <div id="berm" class="frame">
    <svg
      viewBox="0 0 {layout.picture_width} {layout.picture_height}"
      role="group"
      aria-label="The berm"
    >
      <Paints/>
      <Backdrop/>
      <Doorway place={:indoors} data-tip="Indoors"><StationBuilding/></Doorway>
      <path class="snow bank" d={snow} fill="url(#drift)"/>
      <Route trip={trip}/>
      for stack in Stack.all { <StackFoot stack={stack} depth={drifts.at(stack)}/> }
      for stack in Stack.all { <Pit stack={stack} trip={trip} drifts={drifts}/> }
      for crate in Crate.all { <CrateShape crate={crate} trip={trip} scene={scene}/> }
      <path class="snow frost" d={snow}/>
      <Technician scene={scene}/>
      <text class="hint" x={layout.picture_width - 14} y="24">
        "Click a crate, or the station, to look inside"
      </text>
    </svg>
  </div>
}

view Route(trip: Trip) {
  farthest = trip.opened().last()?.stack else trip.digging()?.stack else return

  <path class="route" d="M{door_x + 8} {ground + 4}q8 8 30 8H{stack_x(farthest)}"/>
}

view StackFoot(stack: Stack, depth: Int) {
  <text class="depth" x={stack_x(stack)} y={ground + 36}>"{depth} cm of snow"</text>
}

// The outline of the snow that the trip digs out of one stack.
view Pit(stack: Stack, trip: Trip, drifts: Drifts) {
  floor = dug_down_to(trip, stack) else return
  (top, bottom) = (height_y(drifts.at(stack)), height_y(floor))

  if top < bottom {
    <rect
      class="pit"
      x={stack_x(stack) - pit_width / 2}
      y={top}
      width={pit_width}
      height={bottom - top}
      rx="3"
    />
  }
}

fn dug_down_to(trip: Trip, stack: Stack) -> Int? {
  if trip.digging() is some(digging) and digging.stack == stack { return digging.down_to }
  trip.opened().last_where(crate => crate.stack == stack)?.lid_height_cm()
}

view CrateShape(crate: Crate, trip: Trip, scene: Scene) {
  aside = scene.set_aside.find(crate)
  (x, y) = if aside is some(earlier) {
    layout.aside_spot(crate, earlier)
  } else {
    layout.crate_spot(crate)
  }

  half = crate_width / 2
  copies = station.spares.count(
    spare => spare.place == :crate(crate)
      and station.repair.needs.any(need => need.accepts(spare.part))
  )

  <Doorway
    place={:crate(crate)}
    class="crate"
    class.opened={trip.opened().has(crate)}
    class.lifted={trip.lifted().has(crate)}
    class.aside={aside is not none}
    class.ajar={scene.open == crate}
    data-lining={crate.lining.name}
    data-tip="{crate.label()}: {crate.lining.label}, down to {words.celsius(crate.lining.low)}"
    style.translate="{x}px {y}px"
  >
    <rect class="body" x={-half} y="1" width={crate_width} height={crate_height - 2} rx="2.5"/>
    <path class="battens" d="M{7 - half} 6V{crate_height - 2}M{half - 7} 6V{crate_height - 2}"/>
    <rect class="lid" x={-half} y="1" width={crate_width} height="6" rx="2"/>
    <text class="stencil" y="27">{crate.label()}</text>
    for i in 0..copies {
      <circle class="copy-dot" cx={8 * i - 4 * (copies - 1)} cy="36" r="2.6"/>
    }
  </Doorway>
}

// A part of the picture that works as a button, and shows what's kept there.
view Doorway(place: Place, children: view(), ...g) {
  <g
    role="button"
    tabindex="0"
    aria-label="Look {words.in_place(place)}"
    on.click={look_in(place)}
    on.keydown.enter.prevent={look_in(place)}
    on.keydown.space.prevent={look_in(place)}
    ...
  >
    children()
  </g>
}

pub view PanoramaKey() {
  <ul class="key">
    <li class="opened">"Open"</li>
    <li class="lifted">"Lift off"</li>
    <li class="dug">"Dig out"</li>
    <li class="dot">"A matching copy"</li>
    for lining in Lining.all {
      <li data-lining={lining.name}>"{lining.label} {words.celsius(lining.low)}"</li>
    }
  </ul>
}

// The technician, in a red parka, with a sled for what she finds.
import ./layout { ground, standing_x }
import ./scene { Scene }

pub view Technician(scene: Scene) {
  x = standing_x(scene.at)

  <g
    class="technician"
    class.homeward={scene.step is some(:walk_back(_))}
    data-doing={scene.step?.effort().name}
    aria-hidden="true"
    style.translate="{x}px {ground + 14}px"
  >
    <g class="figure">
      <path d="M6-43 62-66V-14Z" fill="#fff3c4" opacity="0.22"/>
      <path d="M-4-22-24-7" stroke="#0b1226" stroke-width="1"/>
      <path d="M-64-7H-22L-28 0H-62Z" fill="#f2732e"/>
      for i in 0..scene.collected {
        <rect
          class="parcel"
          x={-62 + 7 * (i % 5)}
          y={-14 - 7 * (i / 5)}
          width="6"
          height="6.5"
          fill="#ffc857"
        />
      }
      <path class="leg" d="M-2-17V-1H2"/>
      <path class="leg other" d="M3-17V-1H7"/>
      <rect x="-8" y="-38" width="17" height="24" rx="6" fill="#e5372f"/>
      <circle cx="1" cy="-42" r="7.5" fill="#e5372f"/>
      <ellipse cx="5" cy="-42" rx="3.5" ry="5" fill="#2a1a1a" stroke="#e9d9c0" stroke-width="1.5"/>
      <g class="arm">
        if scene.step?.effort() == :digging {
          <path
            d="M-4-30 26-14M24-19 34-13 31-8 22-12Z"
            fill="#cfd8e6"
            stroke="#cfd8e6"
            stroke-width="2"
          />
        }
        <path d="M0-32 9-22" stroke="#b4231d" stroke-width="5" stroke-linecap="round"/>
      </g>
    </g>
  </g>
}

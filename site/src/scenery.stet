// The parts of the picture that never change: the sky, the station and the telescope.
import random
import ./layout { ground, picture_height, picture_width }

data Star { x: Int, y: Int, radius: F64 }

const stars = scatter_stars(130)

fn scatter_stars(count: Int) -> List<Star> {
  var chance = random.new(90)
  List.filled_by(count, _ => Star {
    x: chance.below(picture_width),
    y: chance.below(ground - 60),
    radius: F64(4 + chance.below(9)) / 10.0,
  })
}

pub view Paints() {
  <defs>
    <linearGradient id="sky" x2="0" y2="1">
      <stop offset="0" stop-color="#050a1c"/>
      <stop offset="0.55" stop-color="#0d2145"/>
      <stop offset="0.8" stop-color="#22477a"/>
    </linearGradient>
    <linearGradient id="aurora" x2="0" y2="1">
      <stop offset="0" stop-color="#9b6bff" stop-opacity="0"/>
      <stop offset="0.45" stop-color="#45d6c8" stop-opacity="0.22"/>
      <stop offset="1" stop-color="#6bffb0" stop-opacity="0.7"/>
    </linearGradient>
    <linearGradient id="plain" x2="0" y2="1">
      <stop offset="0" stop-color="#5677ab"/>
      <stop offset="1" stop-color="#2c4270"/>
    </linearGradient>
    <linearGradient id="drift" x2="0" y2="1">
      <stop offset="0" stop-color="#cfe2fb"/>
      <stop offset="1" stop-color="#6b8dc0"/>
    </linearGradient>
    <filter id="haze" x="-10%" y="-30%" width="120%" height="160%">
      <feGaussianBlur stdDeviation="7"/>
    </filter>
  </defs>
}

pub view Backdrop() {
  <g aria-hidden="true">
    <rect width={picture_width} height={picture_height} fill="url(#sky)"/>
    for i, star in stars key i {
      <circle cx={star.x} cy={star.y} r={star.radius} fill="#dce9ff" opacity={star.radius * 0.7}/>
    }
    <g fill="url(#aurora)" filter="url(#haze)">
      <path d="M-20-20H900C780 10 700 100 540 80S260 50 150 90 20 110-20 100Z"/>
      <path
        opacity="0.7"
        d="M470 124C660 90 800 10 1000-10H1220V60C1120 40 1040 108 900 94S680 110 470 124Z"
      />
    </g>
    <rect y={ground - 22} width={picture_width} height={picture_height} fill="url(#plain)"/>
    <Telescope/>
  </g>
}

view Telescope() {
  <g transform="translate(1136 {ground - 16})">
    <path d="M-52 0V-24H40V0Z" fill="#16264a"/>
    <path d="M-22-24-10-84H14L26-24Z" fill="#243a66"/>
    <path d="M-16-28 12-54-8-56 10-82" fill="none" stroke="#16264a" stroke-width="2"/>
    <g transform="translate(2 -92) rotate(-32)">
      <path d="M-58-26C-40 14 40 14 58-26Z" fill="#7f9cc9"/>
      <ellipse cy="-26" rx="58" ry="11" fill="#c4d7f2"/>
      <path
        d="M-50-24-26-78 10-26"
        fill="none"
        stroke="#7f9cc9"
        stroke-width="3"
        stroke-linejoin="round"
      />
      <rect x="-35" y="-88" width="18" height="14" rx="2" fill="#a9c0e4"/>
      <circle cx="-26" cy="-92" r="2.5" fill="#ff5d5d"/>
    </g>
    <rect x="-42" y="-16" width="9" height="6" fill="#ffcf7a"/>
  </g>
}

// The station stands on legs, so that the wind carries snow under it.
pub view StationBuilding() {
  <g transform="translate(0 {ground})">
    <ellipse cx="50" cy="1" rx="80" ry="6" fill="#22335a" opacity="0.45"/>
    <path d="M16 0V-40M54 0V-40M92 0V-40" stroke="#131f3b" stroke-width="7"/>
    <path d="M104-44 134 0M112-44 142 0" stroke="#131f3b" stroke-width="3"/>
    <path d="M-5-108H104L116-96V-52L102-38H-5Z" fill="#22335a"/>
    <path d="M-5-108H104L108-104H-5Z" fill="#cfe2fb"/>
    <path d="M30-108V-146M22-136H38" stroke="#22335a" stroke-width="2"/>
    for x in 8..80 by 20 {
      <rect x={x} y="-92" width="12" height="12" rx="1.5" fill="#ffcf7a"/>
    }
    <rect x="92" y="-84" width="15" height="34" rx="1.5" fill="#ff9d5c"/>
  </g>
}

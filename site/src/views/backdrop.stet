// The far wall of the atrium, and its floor and roof. None of this is in a plane's way.
import ./lettering

const bay_width = 280
const bays = 5

const window = "M 70 330 V 150 A 70 70 0 0 1 210 150 V 330 Z"

const glazing = "M 140 80 V 330 M 105 150 V 330 M 175 150 V 330 M 70 150 H 210 M 70 210 H 210"
  + " M 70 270 H 210 M 105 150 A 35 35 0 0 1 175 150 M 115 125 L 90 100 M 165 125 L 190 100"

const far_books =
  "M 2 48 V 14 h 8 V 48 M 12 48 V 9 h 6 V 48 M 20 48 V 18 h 10 V 48 M 0 48 h 70 v 4 H 0"
    + " M 32 48 V 12 h 7 V 48 M 41 48 l 7 -33 l 6 1 l -7 32 M 58 48 V 11 h 10 V 48"

pub view Backdrop() {
  <defs>
    <linearGradient id="sky" x2="0" y2="1">
      <stop class="sky-top"/>
      <stop class="sky-bottom" offset="1"/>
    </linearGradient>
    <linearGradient id="sunbeam" x2="0" y2="1">
      <stop class="beam" stop-opacity="0"/>
      <stop class="beam" offset="0.35" stop-opacity="0.55"/>
      <stop class="beam" offset="1" stop-opacity="0"/>
    </linearGradient>
    <pattern id="far-books" width="70" height="52" y="24" patternUnits="userSpaceOnUse">
      <path class="far-books" d={far_books}/>
    </pattern>
    <pattern id="balusters" width="14" height="10" patternUnits="userSpaceOnUse">
      <rect class="trim" x="5" width="4" height="10"/>
    </pattern>
  </defs>
  <rect class="wall" width="1400" height="700"/>
  for bay in 0..bays { <Bay bay={bay}/> }
  <rect fill="url(#balusters)" y="345" width="1400" height="45"/>
  <path class="trim" d="M 0 340 H 1400 v 7 H 0 Z M 0 388 H 1400 v 20 H 0 Z"/>
  for bay in 0..bays {
    <path
      fill="url(#sunbeam)"
      class="sunbeam"
      transform="translate({bay * bay_width})"
      d="M 80 150 H 210 L 420 700 H 230 Z"
    />
  }
}

view Bay(bay: Int) {
  <g transform="translate({bay * bay_width})">
    <path class="arch" d="M 14 340 V 150 A 126 126 0 0 1 266 150 V 340"/>
    <path class="window" fill="url(#sky)" d={window}/>
    <path
      class="cloud"
      transform="translate({bay * 37 % 50} {bay * 53 % 110})"
      d="M 84 200 a 11 11 0 0 1 9 -17 a 17 17 0 0 1 32 -4 a 12 12 0 0 1 17 21 Z"
    />
    <path
      class="night-stars"
      transform="translate({bay * 13 % 20} {bay * 29 % 40})"
      d="M 120 110 h 0 M 165 135 h 0 M 88 175 h 0 M 150 190 h 0 M 180 240 h 0 M 112 255 h 0"
    />
    <path class="glazing" d={glazing}/>
    <rect class="alcove" x="35" y="440" width="210" height="244"/>
    <rect fill="url(#far-books)" x="35" y="440" width="210" height="244"/>
    <path
      class="trim"
      d="M 0 0 h 14 V 700 H 0 Z M 266 0 h 14 V 700 h -14 Z M 0 684 H 280 V 700 H 0"
    />
    if bay > 0 {
      <circle class="glow" cy="435" r="30"/>
      <circle class="lamp" cy="435" r="9"/>
    }
  </g>
}

// The walls, roof and floor that are cut through to see in. The floor is marked off in meters.
pub view Shell() {
  <path
    class="shell"
    fill-rule="evenodd"
    d="M -12 -12 H 1412 V {744 + lettering.extra_depth} H -12 Z M 0 0 V 700 H 1400 V 0 Z"
  />
  <rect class="floorboards" y="700" width="1400" height="7"/>
  for meter in 1..14 {
    <path class="tick" d="M {meter * 100} 707 v 8"/>
    if meter % 2 == 0 {
      <text class="meter" x={meter * 100} y={735 + lettering.extra_depth}>"{meter} m"</text>
    }
  }
}

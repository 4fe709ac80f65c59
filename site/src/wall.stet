// The back wall, whose string of lights flashes the color of each note.
import ./layout { floor_width, wall_height }
import ./room { Color }

const swags = 3
const swag_width = floor_width / swags

// How far below the wire's hooks each bulb of a swag hangs.
const sag = [7, 17, 22, 22, 17, 7]

pub view Wall(lit: Color?) {
  <g transform="translate(0 {-wall_height})">
    <pattern id="paper" width="30" height="10" patternUnits="userSpaceOnUse">
      <rect class="stripe" width="15" height="10"/>
    </pattern>
    <rect class="paper" width={floor_width} height={wall_height}/>
    <rect fill="url(#paper)" width={floor_width} height={wall_height}/>
    <NightWindow/>
    <rect class="skirting" y={wall_height - 13} width={floor_width} height="13"/>
    <MouseHole/>
    for swag in 0..swags {
      <g transform="translate({swag * swag_width} 3)">
        <path class="wire" d="M0 0 Q{swag_width / 2} 45 {swag_width} 0"/>
        for index, color in Color.all key index {
          <ellipse
            class="bulb ink-{color.name}"
            class.lit={lit == color}
            cx={20 + index * 40}
            cy={sag[index] + 6}
            rx="4.5"
            ry="6"
          />
        }
      </g>
    }
  </g>
}

view NightWindow() {
  <g transform="translate(600 0)">
    <rect class="night" x="-55" y="-6" width="110" height="64"/>
    <path class="moon" d="M-40 29 a11 11 0 1 0 12 15 a10 10 0 0 1 -12 -15"/>
    <path class="stars" d="M40 44 h0 M14 48 h0 M-10 47 h0 M36 12 h0"/>
    <path class="frame" d="M-55 0 V58 M0 0 V58 M55 0 V58 M-61 58 H61"/>
  </g>
}

view MouseHole() {
  <g transform="translate(90 {wall_height})">
    <path class="night" d="M-13 0 V-11 a13 13 0 0 1 26 0 V0 Z"/>
    <path class="stars" d="M-3.5 -9 h0 M3.5 -9 h0"/>
  </g>
}

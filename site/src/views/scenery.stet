// The water and the plants, which are only there to be looked at.
import ./ring { point_at }

pub view Water() {
  <radialGradient id="water">
    <stop offset="0" stop-color="#082830"/>
    <stop offset="0.72" stop-color="#114c56"/>
    <stop offset="0.9" stop-color="#1b6569"/>
    <stop offset="1" stop-color="#348a80"/>
  </radialGradient>
  <circle r="290" fill="url(#water)"/>
  <Pebbles/>
  <LilyPad x={-246} y={-238} size={44} turn={130}/>
  <LilyPad x={-190} y={-272} size={22} turn={20}/>
  <Lotus x={-250} y={-242}/>
  <LilyPad x={248} y={240} size={40} turn={300}/>
  <LilyPad x={274} y={184} size={20} turn={190}/>
}

const pebble_count = 72

// The sines make the pebbles look scattered, and the same on every visit.
view Pebbles() {
  for number in 0..pebble_count {
    wobble = (F64(number) * 12.9).sin() * (F64(number) * 2.3).cos()
    degrees = F64(number) * 360.0 / F64(pebble_count)
    <ellipse
      transform="translate({point_at(degrees.to_radians(), 291.0 + wobble).pair()}) rotate({degrees + wobble * 14.0})"
      rx={13.0 + wobble * 2.0}
      ry={7.0 + wobble * 2.0}
      fill="hsl(160 14% {24.0 + (F64(number) * 5.1).sin() * 5.0}%)"
    />
  }
}

view LilyPad(x: Int, y: Int, size: Int, turn: Int) {
  <g transform="translate({x} {y}) rotate({turn}) scale({size})">
    <path fill="#2f6b45" d="M 0 0 L 0.26 -0.97 A 1 1 0 1 1 -0.26 -0.97 Z"/>
    for vein in 1..7 {
      <path transform="rotate({vein * 51})" stroke="#478a5a" stroke-width="0.03" d="M 0 0 V -0.85"/>
    }
  </g>
}

view Lotus(x: Int, y: Int) {
  petal = "M 0 0 Q 12 -14 0 -29 Q -12 -14 0 0"

  <g transform="translate({x} {y})">
    for number in 0..8 {
      <path transform="rotate({number * 45})" fill="#e87fab" d={petal}/>
    }
    for number in 0..8 {
      <path transform="rotate({number * 45 + 22}) scale(0.72)" fill="#ffd0e2" d={petal}/>
    }
    <circle r="5" fill="#ffd866"/>
  </g>
}

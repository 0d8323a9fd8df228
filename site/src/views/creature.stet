// The creature, seen from above. One drawing covers its whole life, since every part of it is
// worked out from its maturity. It faces up from the origin, and is about 150 units long.

// Rises smoothly from 0 to 1 as the maturity goes from `from` to `to`.
fn phase(maturity: F64, from: F64, to: F64) -> F64 {
  t = ((maturity - from) / (to - from)).clamp(0.0, 1.0)
  t * (2.0 - t)
}

fn blend(young: F64, grown: F64, amount: F64) -> F64 { young + (grown - young) * amount }

pub view Creature(maturity: F64) {
  live hind_legs = phase(maturity, 0.0, 0.85)
  live front_legs = phase(maturity, 0.5, 0.9)
  live tail = phase(1.0 - maturity, 0.0, 0.75)

  // The skin goes from the tadpole tune's violet to the frog tune's green.
  live hue = blend(286.0, 134.0, maturity)

  // While there's a tail the body sits forward, which keeps the whole creature centered.
  <g
    class="creature"
    style.color="oklch(0.78 0.14 {@hue})"
    transform="translate(0 {-26.0 * @tail})"
  >
    if @tail > 0.0 { <Tail size={@tail} maturity={maturity}/> }
    for side in [-1, 1] {
      <g class="limbs" transform="scale({side} 1)">
        if @hind_legs > 0.0 { <HindLeg size={@hind_legs}/> }
        if @front_legs > 0.0 { <FrontLeg size={@front_legs}/> }
      </g>
    }
    <Body maturity={maturity}/>
    <Face maturity={maturity}/>
  </g>
}

view Tail(size: F64, maturity: F64) {
  <g transform="translate(0 {blend(16.0, 30.0, maturity)}) scale({blend(0.5, 1.0, size)} {size})">
    <g class="tail">
      <path opacity="0.4" d="M -14 0 C -26 30 2 48 -5 86 C 26 58 14 30 14 0 Z"/>
      <path d="M -9 0 C -14 30 9 48 -5 86 C 16 52 0 30 9 0 Z"/>
    </g>
  </g>
}

view HindLeg(size: F64) {
  <g transform="translate(14 21) scale({size})">
    <g class="hind-leg">
      <path stroke-width="17" d="M 0 5 Q 18 0 31 -12"/>
      <path stroke-width="10" d="M 35 -12 Q 36 8 19 22"/>
      <Foot transform="translate(19 22) rotate(135) scale(1.45)"/>
    </g>
  </g>
}

view FrontLeg(size: F64) {
  <g class="front-leg" transform="translate(23 -10) scale({size})">
    <path stroke-width="8" d="M 0 0 Q 19 2 21 -17"/>
    <Foot transform="translate(21 -17) rotate(18)"/>
  </g>
}

view Foot(transform: Str) {
  <g transform={transform}>
    <path stroke-width="3.4" d="M 0 0 L -8 -11 M 0 0 V -15 M 0 0 L 8 -11"/>
    <path stroke-width="5.4" d="M -8 -11 h 0 M 0 -15 h 0 M 8 -11 h 0"/>
  </g>
}

view Body(maturity: F64) {
  live nose = blend(-30.0, -46.0, maturity)
  live rump = blend(28.0, 38.0, maturity)
  live width = blend(36.0, 44.0, maturity)

  <path d="M 0 {@nose} C {@width} {@nose} {@width - 8.0} {@rump} 0 {@rump} C {8.0 - @width} {@rump} {-@width} {@nose} 0 {@nose}"/>
  <g class="spots" opacity={phase(maturity, 0.2, 1.0)}>
    <circle cx="-11" cy="3" r="5"/>
    <circle cx="12" cy="8" r="4"/>
    <circle cx="4" cy="-4" r="2.6"/>
    <circle cx="-2" cy="19" r="4.4"/>
  </g>
}

view Face(maturity: F64) {
  live eye_size = blend(7.0, 10.0, maturity)

  for side in [-1, 1] {
    <g transform="scale({side} 1) translate({blend(13.0, 19.0, maturity)} {blend(-15.0, -37.0, maturity)})">
      <circle r={@eye_size + 2.5}/>
      <circle r={@eye_size} fill="#fffbe8"/>
      <circle cx="-0.5" r={@eye_size * 0.58} fill="#10201f"/>
      <circle cx={side * -2} cy="-2" r="1.7" fill="#fff"/>
    </g>
  }
  <path
    class="smile"
    transform="translate(0 {blend(-4.0, -23.0, maturity)})"
    d="M {blend(-4.0, -13.0, maturity)} 0 Q 0 {blend(4.0, 9.0, maturity)} {blend(4.0, 13.0, maturity)} 0"
  />
}

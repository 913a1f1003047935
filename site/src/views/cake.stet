// The cake is 200 wide, and its plate is at the origin.
import ../art/sketch

pub type Flames = burning | one_wobbling | blown_out

// More than nine candles would run together, so they're drawn thinner and can still be counted.
fn thickness(candles: Int) -> F64 {
  if candles > 9 { 7.0 / F64(candles) } else { 1.0 }
}

pub view Cake(candles: Int, flames: Flames = :burning) {
  <g class="cake">
    <path class="plate" d="M-122 -4 Q0 -12 122 -4 Q112 10 0 10 Q-112 10 -122 -4 Z"/>
    <path class="sponge" d="M-98 -84 L-101 -6 Q0 4 100 -6 L98 -84 Z"/>
    <path class="jam" d="M-96 -30 q16 -10 32 0 t32 0 t32 0 t32 0 t32 0 t32 0"/>
    <path
      class="icing"
      d="M-103 -70 Q-108 -94 -80 -94 H80 Q108 -94 103 -70 q-10 22 -26 2 q-14 30 -30 0 q-14 18 -30 0 q-16 34 -32 0 q-14 18 -30 0 q-16 28 -32 0 q-16 18 -26 -2 Z"
    />
    for i in 0..candles {
      x = (F64(i) + 0.5) / F64(candles) * 186.0 - 93.0
      tilt = (sketch.wobble(i) * 4.0).to_fixed(1)
      <g transform="translate({x.to_fixed(1)} -88) scale({thickness(candles)} 1) rotate({tilt})">
        <path class="candle {sketch.crayon(i * 3 + 4).name}" d="M-5 0 V-44 H5 V0 Z"/>
        if flames == :blown_out {
          <path class="smoke" style.animation-delay="{i * -370}ms" d="M0 -50 q-8 -10 0 -20 t0 -20"/>
        } else {
          <path
            class="flame"
            class.wobbling={flames == :one_wobbling and i == 0}
            d="M0 -48 C-15 -52 -6 -68 0 -79 C6 -68 15 -52 0 -48 Z"
          />
        }
      </g>
    }
  </g>
}

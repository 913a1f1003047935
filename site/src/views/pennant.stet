// One flag on a string of bunting. It's colored in once its party is won.
import ../art/sketch
import ../progress { Standing }
import ./lettering { Lettering }

pub table describe(standing: Standing) -> Str {
  :waiting => ""
  :won     => ", won"
  :starred => ", won with a star"
}

// A flag with no standing is for all the surprise parties, and gets confetti.
pub view Pennant(letter: Char, color: Int, standing: Standing?) {
  <svg
    class={sketch.crayon(color)}
    class.waiting={standing == :waiting}
    viewBox="0 0 56 60"
    aria-hidden="true"
  >
    <path
      class="pennant"
      class.won={standing is some(:won | :starred)}
      d="M5 3 Q28 6 51 3 L49 36 L28 57 L7 36 Z"
    />
    <path class="string" d="M0 2 Q28 7 56 2"/>
    if standing is none {
      for i, (x, y) in [(13, 12), (43, 13), (13, 24), (43, 25), (17, 36), (39, 37), (28, 47)]
          key i {
        <circle class="confetti {sketch.crayon(i * 3).name}" cx={x} cy={y} r="3.2"/>
      }
    }
    <g class="ink" transform="translate(28 25) scale(0.52)"><Lettering text="{letter}"/></g>
    if standing == :starred {
      <path class="star" d="M44 35 l3 7 l8 1 l-6 5 l2 8 l-7 -4 l-7 4 l2 -8 l-6 -5 l8 -1 Z"/>
    }
  </svg>
}

// A booth, as it's drawn on the map and in How to play.
import ../art/sketch { Crayon, Point }
import ../rules/booth { Booth }
import ../story
import ./lettering { Lettering }

fn sign(booth: Booth) -> Text {
  match booth {
    :add_first(letter) => "{letter}+…"
    :add_last(letter) => "…+{letter}"
    :add_after(anchor, letter) => "{anchor}+{letter}"
    :drop(letter) => "−{letter}"
    :swap(from, to) => "{from}→{to}"
  }
}

fn awning_color(booth: Booth) -> Crayon {
  match booth {
    :swap(_, _) => :blue
    :drop(_) => :purple
    else => :green
  }
}

// Its tooltip shows only in How to play, since on the map the veil lies over the booths.
pub view Stall(booth: Booth, at: Point, is_on_road: Bool = false) {
  <g
    class="booth {awning_color(booth).name}"
    class.on-road={is_on_road}
    transform="translate({at.svg()})"
    role="img"
    data-tip={story.describe_booth(booth)}
    aria-label={story.describe_booth(booth)}
  >
    <path class="counter" d="M-47 -28 L-48 28 Q0 32 48 29 L47 -28 Z"/>
    <path
      class="canvas"
      d="M-42 -53 Q0 -58 42 -54 L55 -29 q-11 13 -22 0 q-11 13 -22 0 q-11 13 -22 0 q-11 13 -22 0 q-11 13 -22 0 Z"
    />
    <path
      class="stripes"
      d="M-25 -54 L-33 -29 q11 13 22 0 L-8 -55 Z M8 -55 L11 -29 q11 13 22 0 L25 -55 Z"
    />
    <g class="ink" transform="translate(0 4) scale(0.7)"><Lettering text={sign(booth)}/></g>
  </g>
}

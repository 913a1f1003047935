// The parties, as a string of bunting. A flag is colored in once its letter has been heard.
import widgets/tabs
import ../art/sketch
import ../game
import ../progress { Standing }
import ../rules/parties { eight_towns }
import ./lettering { Lettering }

const numbers: List<Int> = List.filled_by(eight_towns.size, i => i)

table describe(standing: Standing) -> Str {
  :waiting => ""
  :won     => ", won"
  :starred => ", won with a star"
}

// A click passes the focus on to the picture, so that the arrow keys draw there.
pub view PartyTabs() {
  <tabs.Tabs
    id="parties"
    aria-label="Parties"
    items={numbers}
    selected={game.party_number}
    on.select={game.open_party(value)}
    on.pointerup={Window.focus("stage")}
    on.keydown={if event.key is "ArrowLeft" | "ArrowRight" { event.stop_propagation() }}
  >
    view label(number) { <Flag number={number}/> }
  </tabs.Tabs>
}

view Flag(number: Int) {
  live party = eight_towns[number]
  live standing = progress.standing(@party)

  <span class="sr-only">"{@party.place}{describe(@standing)}"</span>
  <svg class="{sketch.crayon(number).name} {@standing.name}" viewBox="0 0 56 60" aria-hidden="true">
    <path class="pennant" d="M5 3 Q28 6 51 3 L49 36 L28 57 L7 36 Z"/>
    <path class="string" d="M0 2 Q28 7 56 2"/>
    <g class="ink" transform="translate(28 25) scale(0.52)">
      <Lettering text="{@party.birthday.host.letter}"/>
    </g>
    if @standing == :starred {
      <path class="star" d="M44 35 l3 7 l8 1 l-6 5 l2 8 l-7 -4 l-7 4 l2 -8 l-6 -5 l8 -1 Z"/>
    }
  </svg>
}

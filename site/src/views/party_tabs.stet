// The parties, as a string of bunting. The eight towns have a flag each, and the surprises share
// one.
import widgets/tabs
import ../game
import ../progress
import ../rules/eight_towns { eight_towns }
import ./pennant { Pennant, describe }

const ninth_flag: Int = eight_towns.size
const flags: List<Int> = List.filled_by(ninth_flag + 1, i => i)

// A click or a tap passes the focus on to the picture, so that the arrow keys draw there. That can
// scroll the page, so it waits for mouseup. A finger's pointerup comes before the browser has
// decided which flag was tapped.
pub view PartyTabs() {
  <tabs.Tabs
    id="parties"
    class="flags"
    aria-label="Parties"
    items={flags}
    selected={if game.surprise is none { game.party_index } else { ninth_flag }}
    on.select={if value == ninth_flag { game.open_surprises() } else { game.open_party(value) }}
    on.mouseup={Window.focus("stage")}
    on.keydown={if event.key is "ArrowLeft" | "ArrowRight" { event.stop_propagation() }}
  >
    view label(index) { <Flag index={index}/> }
  </tabs.Tabs>
}

view Flag(index: Int) {
  if eight_towns.get(index) is some(party) {
    standing = progress.standing(party)
    <span class="sr-only">"{party.place}{describe(standing)}"</span>
    <Pennant letter={party.birthday.host.letter} color={index} standing={standing}/>
  } else {
    <span class="sr-only">"Surprise parties"</span>
    <Pennant letter={'?'} color={index} standing={none}/>
  }
}

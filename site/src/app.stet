// The K Would Like a Word: draw a parade route that lets a silent letter save up its breath.
import browser
import icons { Icon }
import widgets/tabs
import widgets/tooltips
import ./game
import ./keys
import ./last_surprise
import ./progress
import ./saved_roads
import ./show
import ./sound
import ./speaker { BrowserSpeaker, Speaker }
import ./views/controls { Controls }
import ./views/finale { Finale }
import ./views/help { Help }
import ./views/invitation { Invitation }
import ./views/lettering { Written }
import ./views/notebook { Notebook }
import ./views/party_tabs { PartyTabs }
import ./views/town_map { TownMap }

with Speaker = BrowserSpeaker {}

// Every noise goes through the function that asks whether the page is muted.
claim never uses Speaker.play except [sound.play]

// Apart from the roads, the last surprise party and the mute button, nothing is saved or erased
// without a Blast to show.
claim never uses Storage.set except [
  last_surprise.save,
  progress.record,
  saved_roads.save,
  sound.toggle,
]

view Page() {
  // A press can shorten the notebook or the caption. If the page then ended above the window's
  // foot, the browser would scroll it under the pointer. So it stays long enough for where it was
  // pressed.
  var scrolled_at_press = 0.0

  task fit_page_to_new_party {
    restart on game.party_index

    @scrolled_at_press = 0.0
  }

  <main
    style.min-height="calc(100dvh + {@scrolled_at_press}px)"
    on.pointerdown={@scrolled_at_press = window.scroll_y}
    on.keydown={keys.press(event)}
  >
    <header>
      <Title/>
      <PartyTabs/>
      <div class="tools"><MuteButton/><Help/></div>
    </header>
    <tabs.Panel id="parties" class="party">
      <Invitation/>
      <div id="stage" class="stage" tabindex="-1">
        if show.is_close_up { <Finale/> } else { <TownMap key={game.party_index}/> }
      </div>
      <Controls/>
      <Notebook/>
    </tabs.Panel>
    <tooltips.Tooltips delay={600ms}/>
  </main>
}

view MuteButton() {
  <button
    class="icon"
    aria-label="Mute"
    data-tip="Mute"
    aria-pressed={sound.is_muted}
    on.click={sound.toggle()}
  >
    <Icon name={if sound.is_muted { icons.volume_x } else { icons.volume_2 }}/>
  </button>
}

view Title() {
  <h1>
    <Written text="The"/>" "
    <span class="red"><Written text="K"/></span>" "
    <Written text="Would"/>" "
    <Written text="Like"/>" "<Written text="a"/>" "<Written text="Word"/>
  </h1>
}

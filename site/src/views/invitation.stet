// The card beside the picture, which says whose party it is and how much breath it has saved.
import ../game
import ../show
import ./chooser { Chooser }
import ./lettering { Written }

pub view Invitation() {
  live birthday = game.party.birthday
  live host = @birthday.host.letter

  <section class="invitation">
    if game.surprise is some(number) {
      <div class="number-row"><p id="surprise">"Number {number}"</p><Chooser/></div>
    }
    <h2 class="blue"><Written text={game.party.place}/></h2>
    <p><i>{game.party.invitation}</i></p>
    <p id="goal">
      "Make "
      <b>"{@birthday.candles} new words"</b>
      " with a silent {@host}, a breath for each candle. "
      "Then let it be " <b>"heard"</b> " at the last booth before the cake."
    </p>
    <div class="breath">
      <svg viewBox="0 0 {game.party.most_breath * 22} 34" aria-hidden="true">
        for i in 0..game.party.most_breath {
          <path
            class="balloon"
            class.full={i < show.breath}
            class.spare={i >= @birthday.candles}
            transform="translate({i * 22 + 11} 0)"
            d="M0 23 C-14 15 -10 1 0 1 C10 1 14 15 0 23 q-3 5 1 10"
          />
        }
      </svg>
      <span id="breath">"{show.breath} of {@birthday.candles} breaths"</span>
    </div>
  </section>
}

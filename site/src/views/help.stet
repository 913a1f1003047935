// The rules in full, behind a button.
import icons { Icon }
import widgets/dialog
import widgets/shortcuts
import ../art/sketch { Point }
import ../keys
import ../rules/booth { Booth }
import ./lettering { Written }
import ./stall { Stall }

const examples: List<(Booth, Text)> = [
  (Booth.swap('P', 'T'), "POP"),
  (Booth.drop('L'), "CLAP"),
  (Booth.add_last('Y'), "PART"),
  (Booth.add_first('C'), "HAT"),
  (Booth.add_after('A', 'N'), "BAG"),
]

pub view Help() {
  var is_open = false

  <button class="icon" aria-label="How to play" data-tip="How to play" on.click={@is_open = true}>
    <Icon name={icons.book_open}/>
  </button>
  if @is_open {
    <dialog.Dialog class="help" aria-label="The rules" on.close={@is_open = false}>
      <h2 class="blue" tabindex="-1" autofocus><Written text="How to play"/></h2>
      <ol>
        <li>
          "Draw a road along the streets to the cake. It can't cross itself or use a booth twice. "
          "Press an earlier corner to go back to it."
        </li>
        <li>
          "Each new word that keeps the birthday letter silent is one breath, and each candle "
          "needs one. Nonsense ends the parade."
        </li>
        <li>
          "The letter can only speak once, so make a word where it's heard at the very last booth. "
          "Fill the dotted balloons too, and you get a star."
        </li>
      </ol>
      <Examples/>
      <p>
        "If a word has a booth's letter twice, the booth takes the last. "
        "If it has none, nothing happens."
      </p>
      <shortcuts.Sheet class="keys" commands={keys.commands}/>
      <button class="primary" on.click={@is_open = false}>"To the party"</button>
    </dialog.Dialog>
  }
}

view Examples() {
  <div class="examples">
    for (booth, word) in examples key word {
      <figure>
        <svg viewBox="-60 -62 120 98"><Stall booth={booth} at={Point {}}/></svg>
        <figcaption>"{word} → {booth.respell(word)}"</figcaption>
      </figure>
    }
  </div>
}

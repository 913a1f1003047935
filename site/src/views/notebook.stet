// The words that the road spells. They're in pencil until the marchers have tried them.
import ../game
import ../rules/dictionary
import ../rules/parade { Effect }
import ../show
import ./lettering { Written }

table verdict(effect: Effect) -> Str {
  :breath   => "+1 breath"
  :repeat   => "not new"
  :heard    => "heard!"
  :nonsense => "nonsense"
}

pub view Notebook() {
  live first_word = game.party.birthday.first_word

  <ol class="notebook" aria-label="Words on the road">
    <li><Written text={@first_word}/>" "<Pronunciation word={@first_word}/>" "<b>"start"</b></li>
    for i, word in game.road.spellings(@first_word) key i {
      if show.passed.get(i) is some(stop) {
        <li class={stop.effect}>
          <Written text={stop.word}/>" "
          <Pronunciation word={stop.word}/>" "
          <b>{verdict(stop.effect)}</b>
        </li>
      } else {
        <li class="penciled"><Written text={word}/>" "<b>"?"</b></li>
      }
    }
  </ol>
}

view Pronunciation(word: Str) {
  if dictionary.look_up(game.party.birthday.host, word) is some(entry) { <i>"“{entry.said}”"</i> }
}

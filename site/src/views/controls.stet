// The caption and the buttons under the picture.
import icons { Icon }
import ../game
import ../progress
import ../rules/numbering { surprise_count }
import ../show
import ../story

live caption: Text = match (show.act, game.refusal) {
  (:drawing, some(refusal)) => story.describe_refusal(refusal)
  (:drawing, none) if game.has_new_candle => story.describe_new_candle(game.party.birthday)
  (:drawing, none)
    if game.hint is some(hint) and not game.route.corners.starts_with(hint.corners) =>
      story.describe_hint(game.party.birthday, hint)
  (:drawing, none) => story.describe_road(game.party.birthday, game.route)
  (:walking | :at_booth, _) => story.describe_march(game.party.birthday, show.passed)
  (:hush, _) => "A hush falls."
  (:ahem, _) => "The {game.party.birthday.host.letter} would like a word."
  (:speaking | :over, _) => story.describe_ending(game.party.birthday, show.outcome) + postscript()
}

live is_won = show.outcome.ending == :blast

fn postscript() -> Text {
  most = game.party.most_breath
  if not @is_won { return "" }
  star = if show.outcome.breath < most { " Find {most} for a star." } else { " A star!" }
  match game.surprise {
    none if progress.first_waiting is none => " Everyone has been heard!{star}"
    some(_) if progress.waiting_surprises.is_empty() =>
      " All {surprise_count} surprise parties are won!{star}"
    else => star
  }
}

pub view Controls() {
  <div class="controls" tabindex="-1">
    <p id="caption" role="status" class.refused={game.refusal is not none}>{@caption}</p>
    <div class="row" class.closing={show.act == :over}>
      match show.act {
        :drawing => <DrawingButtons/>
        :over => <ClosingButtons/>
        else => <PlayingButtons/>
      }
    </div>
  </div>
}

view DrawingButtons() {
  <button disabled={not game.can_hint} on.click={game.give_hint()}>
    <Icon name={icons.lightbulb}/>"Hint"
  </button>
  <button disabled={not game.can_undo} on.click={game.take_back()}>
    <Icon name={icons.undo_2}/>"Undo"
  </button>
  <button disabled={not game.route.is_begun()} on.click={game.rub_out()}>
    <Icon name={icons.eraser}/>"Rub out"
  </button>
  <button class="primary" disabled={not game.route.is_begun()} on.click={show.start()}>
    <Icon name={icons.drum}/>"March!"
  </button>
}

view PlayingButtons() {
  <button on.click={show.close()}><Icon name={icons.square}/>"Stop"</button>
  <button on.click={show.skip_to_end()}><Icon name={icons.fast_forward}/>"Skip ahead"</button>
}

view ClosingButtons() {
  live next = game.next_party()
  live moves_on = @is_won and @next is not none

  <button class.primary={not @moves_on} autofocus={not @moves_on} on.click={show.close()}>
    <Icon name={icons.pencil}/>"Change the road"
  </button>
  if @is_won and game.can_add_candle {
    <button on.click={game.add_candle()}><Icon name={icons.cake}/>"One more candle"</button>
  }
  if @moves_on and @next is some(next) {
    <button class="primary" autofocus on.click={game.open_party(next)}>
      <Icon name={icons.party_popper}/>"Next party"
    </button>
  }
}

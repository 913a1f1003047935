// The caption and the buttons under the picture.
import icons { Icon }
import ../caption
import ../game
import ../show

pub view Controls() {
  <div class="controls" tabindex="-1">
    <p id="caption" role="status" class.refused={game.refusal is not none}>{caption.text}</p>
    <div class="row" class.closing={show.act == :over}>
      match show.act {
        :drawing => <DrawingButtons/>
        :over => <ClosingButtons/>
        else => <PlayingButtons/>
      }
    </div>
  </div>
}

view DrawingButtons() {
  <button disabled={not game.can_hint} on.click={game.give_hint()}>
    <Icon name={icons.lightbulb}/>"Hint"
  </button>
  <button disabled={not game.can_undo} on.click={game.take_back()}>
    <Icon name={icons.undo_2}/>"Undo"
  </button>
  <button disabled={not game.road.is_begun()} on.click={game.rub_out()}>
    <Icon name={icons.eraser}/>"Rub out"
  </button>
  <button class="primary" disabled={not game.road.is_begun()} on.click={show.start()}>
    <Icon name={icons.drum}/>"March!"
  </button>
}

view PlayingButtons() {
  <button on.click={show.close()}><Icon name={icons.square}/>"Stop"</button>
  <button on.click={show.skip_to_end()}><Icon name={icons.fast_forward}/>"Skip ahead"</button>
}

view ClosingButtons() {
  live next = game.next_party()
  live moves_on = show.is_won and @next is not none

  <button class.primary={not @moves_on} autofocus={not @moves_on} on.click={show.close()}>
    <Icon name={icons.pencil}/>"Change the road"
  </button>
  if show.is_won and game.can_add_candle {
    <button on.click={game.add_candle()}><Icon name={icons.cake}/>"One more candle"</button>
  }
  if @moves_on and @next is some(next) {
    <button class="primary" autofocus on.click={game.open_party(next)}>
      <Icon name={icons.party_popper}/>"Next party"
    </button>
  }
}

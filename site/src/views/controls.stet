// The caption and the buttons under the picture.
import icons { Icon }
import ../game
import ../story

live caption: Text = match game.refusal {
  some(refusal) => story.describe_refusal(refusal)
  none => story.describe_road(game.party.birthday, game.route)
}

pub view Controls() {
  <div class="controls">
    <p id="caption" role="status" class.refused={game.refusal is not none}>{@caption}</p>
    <div class="row">
      <button disabled={not game.can_undo} on.click={game.take_back()}>
        <Icon name={icons.undo_2}/>"Undo"
      </button>
      <button disabled={not game.route.is_begun()} on.click={game.rub_out()}>
        <Icon name={icons.eraser}/>"Rub out"
      </button>
    </div>
  </div>
}

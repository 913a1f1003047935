// Chooses which of the story's sentences is under the picture.
import ./game
import ./progress
import ./show
import ./story { Milestone }

live birthday = game.party.birthday

pub live text: Text = match show.act {
  :drawing => while_drawing()
  :walking | :at_booth => story.describe_march(@birthday, show.passed)
  :hush => story.hush
  :ahem => story.describe_ahem(@birthday)
  :speaking | :over => story.describe_ending(@birthday, show.outcome) + postscript()
}

fn while_drawing() -> Text {
  if game.refusal is some(refusal) { return story.describe_refusal(refusal) }
  if game.has_new_candle { return story.describe_new_candle(@birthday) }
  if game.hint is some(hint) and not game.road.corners.starts_with(hint.corners) {
    return story.describe_hint(@birthday, hint)
  }

  story.describe_road(@birthday, game.road)
}

fn postscript() -> Text {
  if not show.is_won { return "" }
  star = story.describe_star(show.outcome.breath, game.party.most_breath)
  reached = milestone() else return " {star}"
  " {story.describe_milestone(reached)} {star}"
}

fn milestone() -> Milestone? {
  match game.surprise {
    none if progress.first_waiting is none => Milestone.all_towns_won
    some(_) if progress.waiting_surprises.is_empty() => Milestone.all_surprises_won
    else => none
  }
}

// The sentences that the caption says, and what each kind of booth is said to do.
import ./rules/booth { Booth }
import ./rules/numbering { surprise_count }
import ./rules/parade { Birthday, Parade, Stop, word_before }
import ./rules/road { Refusal, Road }

pub fn describe_booth(booth: Booth) -> Text {
  match booth {
    :add_first(letter) => "Adds {letter} at the front"
    :add_last(letter) => "Adds {letter} at the end"
    :add_after(anchor, letter) => "Adds {letter} after {anchor}"
    :drop(letter) => "Drops the last {letter}"
    :swap(from, to) => "Swaps the last {from} for {to}"
  }
}

pub table describe_refusal(refusal: Refusal) -> Str {
  :past_the_cake => "The road ends at the cake."
  :no_street     => "The road keeps to the streets. Follow a red arrow."
  :booth_used    => "The road can't use a booth twice."
  :crossing      => "The road can't cross itself."
}

pub fn describe_road(birthday: Birthday, road: Road) -> Text {
  if road.reaches_cake() { return "The road reaches the cake. Ready to march!" }
  if road.is_begun() {
    return "Keep the {birthday.host.letter} silent until the last booth."
  }

  "Drag the crayon along the streets, through some booths, to the cake."
}

pub fn describe_new_candle(birthday: Birthday) -> Text {
  "Another birthday! The cake has {birthday.candles} candles now."
}

pub fn describe_hint(birthday: Birthday, hint: Road) -> Text {
  word = hint.spellings(birthday.first_word).last() else birthday.first_word
  "Psst. The blue dots lead to {word}."
}

// What has just happened, to a parade that has been through these stops.
pub fn describe_march(birthday: Birthday, stops: [Stop]) -> Text {
  host = birthday.host.letter
  stop = stops.last() else return "{birthday.first_word} sets off, holding hands."
  match stop.effect {
    :breath => "{stop.word}. Not a peep, so the {host} takes a breath."
    :repeat if stop.word == word_before(birthday, stops, stops.size - 1) =>
      "Still {stop.word}. That booth had nothing to work on."
    :repeat => "{stop.word} again. Only a new word earns a breath."
    :heard => "{stop.word}! The {host} is about to be heard…"
    :nonsense => "{stop.word}?"
  }
}

pub const hush = "A hush falls."

pub fn describe_ahem(birthday: Birthday) -> Text { "The {birthday.host.letter} would like a word." }

pub fn describe_ending(birthday: Birthday, outcome: Parade) -> Text {
  host = birthday.host.letter
  word = word_before(birthday, outcome.stops, outcome.stops.size)
  breaths = outcome.breath.with_noun("breath", "breaths")
  match outcome.ending {
    :blast => "{word}! With {breaths}, the {host} blows out all {birthday.candles} candles."
    :short_of_breath => "The {host} spoke too early, with {breaths} for {birthday.candles} candles. One candle wobbles."
    :blurted => "The {host} must speak at the last booth on a road to the cake. One candle wobbles."
    :sat_down => "Nobody here has heard of {word}. The marchers sit down in the road."
    :never_heard => "The {host} is still silent in {word}. The last booth has to let it speak."
    :road_ran_out => "{word} has run out of road. Draw on to the cake."
  }
}

pub fn describe_star(breath: Int, most_breath: Int) -> Text {
  if breath < most_breath { "Find {most_breath} for a star." } else { "A star!" }
}

pub type Milestone = all_towns_won | all_surprises_won

pub fn describe_milestone(milestone: Milestone) -> Text {
  match milestone {
    :all_towns_won => "Everyone has been heard!"
    :all_surprises_won => "All {surprise_count} surprise parties are won!"
  }
}

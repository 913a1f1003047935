// The sentences that the page says.
import ./rules/booth { Booth }
import ./rules/parade { Birthday }
import ./rules/road { Refusal, Road }

pub fn describe_booth(booth: Booth) -> Text {
  match booth {
    :add_first(letter) => "Adds {letter} at the front"
    :add_last(letter) => "Adds {letter} at the end"
    :add_after(anchor, letter) => "Adds {letter} after {anchor}"
    :drop(letter) => "Drops the last {letter}"
    :swap(from, to) => "Swaps the last {from} for {to}"
  }
}

pub table describe_refusal(refusal: Refusal) -> Str {
  :past_the_cake => "The road ends at the cake."
  :no_street     => "Follow a street from the end of your road."
  :booth_used    => "The road can't use a booth twice."
  :crossing      => "The road can't cross itself."
}

pub fn describe_road(birthday: Birthday, road: Road) -> Text {
  if road.reaches_cake() { return "The road reaches the cake. Ready to march!" }
  if road.is_begun() {
    return "Keep the {birthday.host.letter} silent until the last booth."
  }

  "Draw a road from {birthday.first_word}, through some booths, to the cake."
}

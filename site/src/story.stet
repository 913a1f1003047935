// The sentences that the page says.
import ./rules/booth { Booth }

pub fn describe_booth(booth: Booth) -> Text {
  match booth {
    :add_first(letter) => "Adds {letter} at the front"
    :add_last(letter) => "Adds {letter} at the end"
    :add_after(anchor, letter) => "Adds {letter} after {anchor}"
    :drop(letter) => "Drops the last {letter}"
    :swap(from, to) => "Swaps the last {from} for {to}"
  }
}

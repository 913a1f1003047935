// A party's index is its position in `parties`, from 0, and players never see it. A number is what
// they know a surprise party by, from 1, and is always a Surprise.
import ./eight_towns { eight_towns }
import ./parties { parties, surprises }
import ./party { Party }

pub const surprise_count = 120

claim surprises.size == surprise_count

pub type Surprise = Int where 1 <= it <= surprise_count

pub fn party_index_of(number: Surprise) -> Int {
  claim surprise_at(result) == number

  eight_towns.size + number - 1
}

pub fn party_numbered(number: Surprise) -> read Party { parties[party_index_of(number)] }

// Returns none for the eight towns.
pub fn surprise_at(party_index: Int) -> Surprise? {
  Surprise.of(party_index - eight_towns.size + 1)
}

pub const numbers: List<Surprise> = List.filled_by(surprise_count, i => Surprise(i + 1))

pub table TownSize | title: Str | first: Int | last: Int {
  small            | "Small"    | 1          | 40
  middling         | "Middling" | 41         | 80
  grand            | "Grand"    | 81         | 120
}

// The eight towns come in order, won or not. After the last comes the first that was skipped.
pub fn next_town(after: Int, first_waiting: Int?) -> Int? {
  if after + 1 < eight_towns.size { after + 1 } else { first_waiting }
}

// The first number after this one that's still waiting to be won, going round from 120 to 1.
pub fn next_waiting(after: Surprise, waiting: [Surprise]) -> Surprise? {
  claim (result is none) == waiting.is_empty()
  claim if result is some(next) {
    waiting.has(next)
      and every other in waiting { steps_round(after, next) <= steps_round(after, other) }
  }

  if waiting.filter(number => number > after).min() is some(later) { return later }
  waiting.min()
}

spec fn steps_round(from: Int, to: Int) -> Int {
  if to > from { to - from } else { to + 120 - from }
}

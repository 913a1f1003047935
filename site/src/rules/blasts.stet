// The wins that are saved. Only this file can make or change one.
import json { Json }
import ./parade
import ./parties { is_in_game }
import ./party { Party }
import ./road { Road }

// A road that blows out a party's candles. No other parade can be made into one.
pub type Blast { pub readonly party: Party, pub readonly road: Road, pub readonly breath: Int }
  claim is_in_game(@party) and @road.town == @party.town
  claim parade.march(@party.birthday, @road).ending == :blast
  claim parade.march(@party.birthday, @road).breath == @breath

pub fn Blast.along(party: Party, road: Road) -> Blast? {
  spec is_won = road.town == party.town and parade.march(party.birthday, road).ending == :blast
  claim (result is not none) == (is_in_game(party) and is_won)
  claim if result is some(blast) {
    identical(blast.party, party) and identical(blast.road, road)
  }

  if not is_in_game(party) or road.town != party.town { return none }
  outcome = parade.march(party.birthday, road)
  if outcome.ending != :blast { return none }
  Blast { party, road, breath: outcome.breath }
}

pub type Blasts { pub readonly breath_by_place: Map<Text, Int> = Map() }
  claim every method { keeps_every_win(old self, self) }

pub Blasts is Json

spec fn keeps_every_win(was: Blasts, now: Blasts) -> Bool {
  every place, breath in was.breath_by_place {
    now.breath_by_place.get(place) is some(kept) and kept >= breath
  }
}

pub fn Blasts.new() -> Blasts {
  claim result.breath_by_place.is_empty()

  Blasts {}
}

// A smaller blast never replaces a bigger one.
pub fn Blasts.add(edit self, blast: Blast) {
  spec best = (old @breath_by_place).get(blast.party.place) else 0
  claim @breath_by_place.get(blast.party.place) == max(blast.breath, best)
  claim every other: Text {
    other == blast.party.place or @breath_by_place.get(other) == (old @breath_by_place).get(other)
  }

  place = blast.party.place
  @breath_by_place[place] = max(blast.breath, @breath_by_place.get(place) else 0)
}

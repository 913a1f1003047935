// All the parties, in the order that they're played, and what's proved of every one.
import ./dictionary
import ./eight_towns { eight_towns }
import ./parade
import ./party { Party }
import ./road { Road }
import ./surprises/grand { grand }
import ./surprises/middling { middling }
import ./surprises/small { small }

pub const parties: List<Party> = eight_towns + surprises

// Saves go by place, and players go by number, so these keep their names and their order.
pub const surprises: List<Party> = small + middling + grand

// Whether this is one of the game's parties, with its first cake or one that it can grow to.
pub fn is_in_game(party: Party) -> Bool {
  claim if result {
    any first in parties {
      first.place == party.place
        and first.town == party.town
        and first.birthday.candles <= party.birthday.candles
    }
  }

  candles = party.birthday.candles
  parties.any(first => first.allows_candles(candles) and first.with_candles(candles) == party)
}

// The build marches the hinted road by the game's own rules, for each party's first cake and every
// one that it can grow to.
const can_every_cake_be_blown_out: Bool = parties.all(is_every_cake_solved)

claim can_every_cake_be_blown_out

fn is_every_cake_solved(party: Party) -> Bool {
  for candles in party.birthday.candles..=party.most_breath {
    lit = party.with_candles(candles)
    if parade.march(lit.birthday, lit.hinted_road()).ending != :blast { return false }
  }

  // Otherwise the loop would have tried no cake at all.
  party.birthday.candles <= party.most_breath
}

const can_every_star_be_earned: Bool = parties.all(earns_its_star)

claim can_every_star_be_earned

fn earns_its_star(party: Party) -> Bool {
  road = Road.following(party.town, party.star_directions) else return false
  marched = parade.march(party.birthday, road)
  marched.ending == :blast and marched.breath == party.most_breath
}

// Wins and roads are saved by place, so two parties in one place would share theirs.
const has_every_party_its_own_place: Bool =
  parties.all(party => { parties.count(other => other.place == party.place) == 1 })

claim has_every_party_its_own_place

// No booth makes a party's first word, so the parade never looks it up.
const does_every_party_start_silent: Bool = parties.all(party => {
  dictionary.voice_in(party.birthday.host, party.birthday.first_word) == :silent
})

claim does_every_party_start_silent

import /site/src/rules/parties { surprises }
import /site/src/rules/road { Road }

test booths_between {
  "KNEE", "KNEW"  => [:swap('E', 'W')]
  "KNIT", "KIT"   => [:drop('N')]
  "LIMB", "CLIMB" => [:add_first('C')]
  "LIMB", "LIMBO" => [:add_last('O'), :add_after('B', 'O')]
  "KNEE", "KNOT"  => []
  "KNEE", "KNEE"  => []
}

test "a climb takes its breaths, and ends with a word that's heard" (seed: u8) {
  var rng = random.new(seed)
  climb = Ladders(:b).climb(edit rng, "LAMB", 1, built: [:swap('A', 'I')], spare: 1)
  expect climb?.words == ["LAMB", "LIMB", "LIMBO"] and climb?.new_booths.size == 1
}

test "there's no climb if it would take too many new booths" {
  var rng = random.new(1)
  expect Ladders(:b).climb(edit rng, "LAMB", 1, built: [], spare: 1) is none
}

test "no surprise party takes a rare word, to win or to earn its star" {
  for party in surprises {
    for directions in [party.hint_directions, party.star_directions] {
      road = Road.following(party.town, directions) else panic("a road leaves the streets")
      expect not road.spellings(party.birthday.first_word).any(word => is_rare(word))
    }
  }
}

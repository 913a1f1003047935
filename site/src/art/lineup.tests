import ../rules/booth { Booth }
import ../rules/parade
import ../rules/parties { parties }

test "at every stop the marchers spell the word, hold hands, and have one birthday letter" {
  party = parties[each(0..parties.size)]
  stops = parade.march(party.birthday, party.hinted_road()).stops
  for i, stop in stops {
    line = Lineup(party.birthday, stops[..i + 1])
    expect line.word() == stop.word
    expect line.marchers.filter(it => it.is_host).map(it => it.letter)
      == [party.birthday.host.letter]
    for at in 1..line.marchers.size {
      (left, right) = (line.marchers[at - 1], line.marchers[at])
      expect (left.x + left.reach).is_near(right.x - right.reach, 0.001)
    }
  }
}

// Lineup changes its letters by code of its own, which the booths' claims don't cover.
test "the marchers spell what the booths make, even of a word that's empty or has doubles" {
  signs = ["E+", "+N", "E+N", "N+E", "-E", "-N", "E>N", "N>E"]
  birthday = Birthday { host: :k, first_word: each("", "E", "KEEN"), candles: 1 }
  var word = copy birthday.first_word, stops = List<Stop>()
  for distance in 1..=2 {
    booth = Booth.parse(signs[each(0..signs.size)]) else panic("that isn't a sign")
    word = booth.respell(word)
    stops.push(Stop { distance, booth, word, effect: :breath })
    expect Lineup(birthday, stops).word() == word
  }
}

import ../rules/parade
import ../rules/parties { parties }

test "at every stop the marchers spell the word, hold hands, and have one birthday letter" {
  party = parties[each(0..parties.size)]
  stops = parade.march(party.birthday, party.winning_road()).stops
  for i, stop in stops {
    line = Lineup(party.birthday, stops[..i + 1])
    expect line.word() == stop.word
    expect line.marchers.filter(it => it.is_host).map(it => it.letter)
      == [party.birthday.host.letter]
    for at in 1..line.marchers.size {
      (left, right) = (line.marchers[at - 1], line.marchers[at])
      expect (left.x + left.reach).is_near(right.x - right.reach, 0.001)
    }
  }
}

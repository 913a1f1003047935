import ./parties { parties }

test "a road wins only its own party, even if another has the same birthday" {
  (party, road) = (parties[0], parties[0].hinted_road())
  expect Blast.along(party, road)?.breath == 4
  expect Blast.along(Party { ..party, town: parties[7].town }, road) is none
}

test "a made-up party can't win in a real one's name" {
  expect Blast.along(Party { ..parties[0], place: "Mute Lane" }, parties[0].hinted_road()) is none
}

test "a bigger cake takes a bigger blast, and a cake that's been shrunk can't be won" {
  crumb_common = parties[1]
  five_breaths = crumb_common.hinted_road()
  seven_breaths =
    Road.following(crumb_common.town, crumb_common.star_directions) else panic("no road")
  for (candles, by_five, by_seven) in [
    (4, false, false), (5, true, true), (6, false, true), (7, false, true), (8, false, false),
  ] {
    party = crumb_common.with_candles(candles)
    expect (Blast.along(party, five_breaths)?.breath == 5) == by_five
    expect (Blast.along(party, seven_breaths)?.breath == 7) == by_seven
  }
}

test "in every town, each cake that it can grow to is won in the town's own name" {
  set_time_limit(120s)
  for first in parties {
    for candles in first.birthday.candles..=first.most_breath {
      party = first.with_candles(candles)
      expect Blast.along(party, party.hinted_road())?.party.place == first.place
    }
  }
}

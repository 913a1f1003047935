test "a road wins only its own party, even if another has the same birthday" {
  (party, road) = (parties[0], parties[0].winning_road())
  expect Blast.along(party, road)?.breath == 4
  expect Blast.along(Party { ..party, town: parties[7].town }, road) is none
}

test "a made-up party can't win in a real one's name" {
  expect Blast.along(Party { ..parties[0], place: "Mute Lane" }, parties[0].winning_road()) is none
}

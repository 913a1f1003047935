import /site/src/rules/parties { parties }

test "a survey finds each town's biggest blast, and nothing that needs judging" {
  for party in parties {
    found = survey(Spellings(party.birthday, party.town.booths.values()), party.town)
    expect found.most_breath == party.most_breath and found.unjudged.is_empty()
  }
}

test "a survey finds the neat roads, the booths that work and the spellings that are new" {
  town = Town.parse("""
     @  ===  +L ===  -N
     |       |       |
     +X ===  -S ===  #
    """)

  birthday = Birthday { host: :k, first_word: "KNEE", candles: 1 }
  found = survey(Spellings(birthday, town.booths.values()), town)
  expect found.neat_roads.keys() == [1] and found.neat_roads.get(1) == "EES"
  expect found.shortest_win == 3 and found.working_booths.size == 2
  expect found.unjudged.keys().sorted() == ["KNEELX", "KNEEX"]
}

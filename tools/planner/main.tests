import /site/src/rules/parade
import /site/src/rules/parties { parties }
import /site/src/rules/road { Road }

test "a town's plan reads back as the same town" {
  for party in parties {
    expect Town.parse(drafts.plan_of(party.town).join("\n")) == party.town
  }
}

test "a proposal's two roads win by the game's own rules" {
  set_time_limit(120s)
  (options, ladders) = (Options { host: :k, candles: 4, allows_new: true }, Ladders(:k))
  var seed = 0, found: Proposal? = none
  while found is none {
    seed += 1
    found = propose(options, ladders, seed)
  }

  proposal = found else panic("the loop ended without a proposal")
  expect proposal.most_breath > 4
  for (directions, breath) in [
    (proposal.hint_directions, 4),
    (proposal.star_directions, proposal.most_breath),
  ] {
    road = Road.following(proposal.town, directions) else panic("a road leaves the streets")
    marched = parade.march(proposal.birthday, road)
    expect marched.ending == :blast and marched.breath == breath
  }
}

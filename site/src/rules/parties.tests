import ./dictionary
import ./nonsense
import ./parade { Birthday, Parade }
import ./town { Heading, Town }
import ./words { Host }

// Tries every road from here on, as far as its parade would get or could still win.
fn explore(birthday: Birthday, edit road: Road, edit found: List<Parade>) {
  marched = parade.march(birthday, road)
  if not found.has(marched) { found.push(marched) }
  if marched.ending == :sat_down or marched.stops.size < road.visits().size { return }

  end = road.end()
  for heading in Heading.all {
    if road.extend(end.toward(heading)) is not none { continue }
    explore(birthday, edit road, edit found)
    road.cut_back_to(end)
  }
}

fn every_parade(party: Party) -> List<Parade> {
  var road = Road(party.town), found = List<Parade>()
  explore(party.birthday, edit road, edit found)
  found
}

test "whatever a parade can reach is in the dictionary, or is known to be nonsense" {
  set_time_limit(120s)
  var accepted = Set<Text>(), refused = Set<Text>()
  for party in parties {
    accepted.add(party.birthday.first_word)
    for stop in every_parade(party).flat_map(marched => marched.stops) {
      expect stop.word.count("{party.birthday.host.letter}") == 1
      if stop.effect == :nonsense { refused.add(stop.word) } else { accepted.add(stop.word) }
    }
  }

  expect refused == nonsense.spellings
  expect accepted == Set.of(dictionary.entries.map(entry => entry.spelling))
}

test "each town's biggest blast is as it says, and each has a way to speak too soon" {
  set_time_limit(120s)
  party = parties[each(0..parties.size)]
  found = every_parade(party)
  expect found.filter(it => it.ending == :blast).map(it => it.breath).max() == party.most_breath
  expect found.any(it => it.ending == :short_of_breath)
}

test "the first party is the one in the brief" {
  stops = parade.march(parties[0].birthday, parties[0].hinted_road()).stops
  expect stops.map(stop => stop.word) == ["KNEW", "KNOW", "KNOT", "KNIT", "KIT"]
}

test "each hint passes one more booth, and following them all wins" {
  first = parties[each(0..parties.size)]
  for candles in first.birthday.candles..=first.most_breath {
    follow_hints(first.with_candles(candles))
  }
}

fn follow_hints(party: Party) {
  var road = Road(party.town), booths = 0
  while not road.reaches_cake() {
    booths += 1
    for corner in party.hint(booths).corners[road.corners.size..] {
      expect road.extend(corner) is none
    }

    expect road.visits().size == booths
  }

  expect parade.march(party.birthday, road).ending == :blast
}

test "no street leads off the map" {
  town = parties[each(0..parties.size)].town
  for corner in town.streets.flat_map(((from, to)) => [from, to]) {
    expect 0 <= corner.column < town.columns and 0 <= corner.row < town.rows
  }
}

test "an invitation says that Hugh counts just where the marchers can reach him" {
  set_time_limit(120s)
  for party in parties.filter(party => party.birthday.host == :g) {
    is_reached = every_parade(party).any(it => it.stops.any(stop => stop.word == "HUGH"))
    expect party.invitation.ends_with("Hugh is invited, so his name counts.") == is_reached
  }
}

test "a surprise party's size and candles go by its number" {
  for i, party in surprises {
    (columns, rows, candles) = [(5, 4, 4), (6, 5, 6), (7, 5, 8)][i / 40]
    expect (party.town.columns, party.town.rows) == (columns, rows)
    expect candles <= party.birthday.candles <= candles + 1
  }
}

test "each surprise party has a line of its own about its letter" {
  for party in surprises {
    Birthday { host, first_word, .. } = party.birthday
    expect party.invitation.starts_with("The {host.letter} in {first_word} ")
    expect surprises.count(other => other.invitation == party.invitation) == 1
  }
}

fn shortest_roads(town: Town) -> List<Road> {
  var roads: List<Road> = [Road(town)]
  while not roads.any(road => road.reaches_cake()) {
    roads = roads.flat_map(road => {
      ["N", "E", "S", "W"].filter_map(step => Road.following(town, road.directions() + step))
    })
  }

  roads.filter(road => road.reaches_cake())
}

expect shortest_roads(parties[0].town).map(road => road.directions())
  == ["ESEESE", "ESESEE", "SEEESE", "SEESEE", "SSEEEE"]

test "no shortest road wins a surprise party" {
  party = surprises[each(0..surprises.size)]
  for road in shortest_roads(party.town) {
    expect parade.march(party.birthday, road).ending != :blast
  }
}

test "a surprise party's hints win without the star" {
  for party in surprises {
    marched = parade.march(party.birthday, party.hinted_road())
    expect marched.ending == :blast and marched.breath < party.most_breath
  }
}

test "no letter hosts two numbers running" {
  for i, party in surprises {
    expect party.birthday.host != surprises[(i + 1) % surprises.size].birthday.host
  }
}

fn hinted_words(party: Party) -> List<Text> {
  party.hinted_road().spellings(party.birthday.first_word)
}

test "no two towns have the same streets, or hints that lead through the same words" {
  expect Set.of(parties.map(party => party.town.streets)).size == parties.size
  expect Set.of(parties.map(hinted_words)).size == parties.size
}

test "there are 120 surprise parties, and each letter hosts at least eight" {
  expect surprises.size == 120
  for host in Host.all {
    expect surprises.count(party => party.birthday.host == host) >= 8
  }
}

test "the hints lead through at least 50 words that the eight towns don't have, for every letter" {
  set_time_limit(120s)
  old_words = eight_towns.map(party => party.birthday.first_word)
    + eight_towns.flat_map(every_parade).flat_map(it => it.stops).map(stop => stop.word)
  hinted = surprises.flat_map(hinted_words)
  fresh =
    dictionary.entries.filter(it => hinted.has(it.spelling) and not old_words.has(it.spelling))
  expect fresh.size >= 50 and Host.all.all(host => fresh.any(entry => entry.host == host))
}

test "KNOWNS earns a breath in the five parties that reach it, whose stars take from 7 to 11" {
  set_time_limit(120s)
  var stars = List<(Int, Int)>()
  for i, party in surprises {
    if party.birthday.host != :k { continue }
    stops = every_parade(party).flat_map(it => it.stops).filter(stop => stop.word == "KNOWNS")
    if stops.any(stop => stop.effect == :breath) { stars.push((i + 1, party.most_breath)) }
  }

  expect stars == [(45, 8), (50, 7), (56, 7), (70, 8), (108, 11)]
}

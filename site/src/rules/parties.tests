import ./dictionary
import ./nonsense
import ./parade { Parade }
import ./town { Heading }

// Tries every road from here on, as far as its parade would get or could still win.
fn explore(birthday: Birthday, edit road: Road, edit found: List<Parade>) {
  marched = parade.march(birthday, road)
  if not found.has(marched) { found.push(marched) }
  if marched.ending == :sat_down or marched.stops.size < road.visits().size { return }

  end = road.end()
  for heading in Heading.all {
    if road.extend(end.toward(heading)) is not none { continue }
    explore(birthday, edit road, edit found)
    road.cut_back_to(end)
  }
}

fn every_parade(party: Party) -> List<Parade> {
  var road = Road(party.town), found = List<Parade>()
  explore(party.birthday, edit road, edit found)
  found
}

test "whatever a parade can reach is in the dictionary, or is known to be nonsense" {
  set_time_limit(120s)
  var accepted = Set<Text>(), refused = Set<Text>()
  for party in parties {
    accepted.add(party.birthday.first_word)
    for stop in every_parade(party).flat_map(marched => marched.stops) {
      if stop.effect == :nonsense { refused.add(stop.word) } else { accepted.add(stop.word) }
    }
  }

  expect refused == nonsense.spellings
  expect accepted == Set.of(dictionary.entries.map(entry => entry.spelling))
}

test "each town's biggest blast is as it says, and each has a way to speak too soon" {
  set_time_limit(120s)
  party = parties[each(0..parties.size)]
  found = every_parade(party)
  expect found.filter(it => it.ending == :blast).map(it => it.breath).max() == party.most_breath
  expect found.any(it => it.ending == :short_of_breath)
}

test "each party starts with its letter silent, in a place of its own" {
  for party in parties {
    expect dictionary.voice_in(party.birthday.host, party.birthday.first_word) == :silent
    expect parties.count(other => other.place == party.place) == 1
  }
}

test "the first party is the one in the brief" {
  stops = parade.march(parties[0].birthday, parties[0].winning_road()).stops
  expect stops.map(stop => stop.word) == ["KNEW", "KNOW", "KNOT", "KNIT", "KIT"]
}

test "each hint passes one more booth, and following them all wins" {
  party = parties[each(0..parties.size)]
  var road = Road(party.town), booths = 0
  while not road.reaches_cake() {
    booths += 1
    for corner in party.hint(booths).corners[road.corners.size..] {
      expect road.extend(corner) is none
    }

    expect road.visits().size == booths
  }

  expect parade.march(party.birthday, road).ending == :blast
}

test "no street leads off the map" {
  town = parties[each(0..parties.size)].town
  for corner in town.streets.flat_map(((from, to)) => [from, to]) {
    expect 0 <= corner.column < town.columns and 0 <= corner.row < town.rows
  }
}

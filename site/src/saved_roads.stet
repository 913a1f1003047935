// The road that was last drawn in each town, as compass directions. It's kept in the browser.
import json { Json }
import storage
import ./rules/parties { parties }
import ./sketchbook { Sketchbook }

data Roads { by_place: Map<Text, Text> = Map() }
Roads is Json

fn Roads.keep(edit self, place: Text, drawn: Text) {
  claim @by_place.get(place) == drawn
  claim every other: Text {
    other == place or @by_place.get(other) == (old @by_place).get(other)
  }

  @by_place[place] = drawn
}

live saved = storage.slot("roads", Roads {})

pub fn directions(party_index: Int) -> Text {
  @saved.value.by_place.get(parties[party_index].place) else ""
}

// This saves only the open town's road, since another tab may have drawn in the others.
pub fn save(book: Sketchbook) {
  (place, drawn) = (parties[book.party_index].place, book.road.directions())
  @saved.change(it => it.keep(place, drawn))
}

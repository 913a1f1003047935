// Which parties have been won, and with how much breath. It's kept in the browser.
import json { Json }
import storage
import ./rules/parties { Party, parties }

data Blasts { breath_by_place: Map<Text, Int> = Map() }
Blasts is Json

live blasts = storage.slot("blasts", Blasts {})

pub type Standing = waiting | won | starred

pub fn standing(party: Party) -> Standing {
  breath = @blasts.value.breath_by_place.get(party.place) else return :waiting
  if breath >= party.most_breath { :starred } else { :won }
}

pub live first_waiting = parties.find_where(party => standing(party) == :waiting)

// A smaller blast never replaces a bigger one.
pub fn record(place: Str, breath: Int) {
  @blasts.change(
    it => it.breath_by_place[place] = max(breath, it.breath_by_place.get(place) else 0)
  )
}

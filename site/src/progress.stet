// Which parties have been won, and with how much breath. It's kept in the browser.
import storage
import ./rules/blasts { Blast, Blasts }
import ./rules/eight_towns { eight_towns }
import ./rules/numbering { numbers, party_numbered }
import ./rules/parties { surprises }
import ./rules/party { Party }

live saved = storage.slot("blasts", Blasts())

pub type Standing = waiting | won | starred

pub fn standing(party: Party) -> Standing {
  breath = @saved.value.breath_by_place.get(party.place) else return :waiting
  if breath >= party.most_breath { :starred } else { :won }
}

pub live first_waiting = eight_towns.find_where(party => standing(party) == :waiting)
pub live waiting_surprises = numbers.filter(it => standing(party_numbered(it)) == :waiting)
pub live surprise_wins = surprises.count(party => standing(party) != :waiting)
pub live surprise_stars = surprises.count(party => standing(party) == :starred)

pub fn record(blast: Blast) { @saved.change(it => it.add(blast)) }

// Who is marching, and where each letter stands in the line.
import ../rules/parade { Birthday, Stop, breath_after }
import ./sketch { Point }

// A letter keeps its id from booth to booth, so that it can shuffle along when another one joins.
pub data Marcher { key id: Int, letter: Char, is_host: Bool, x: F64 = 0.0, reach: F64 = 0.0 }

pub data Lineup {
  marchers: List<Marcher>,
  leaver: Marcher? = none,  // The letter that the latest booth sent home.
  breath: Int = 0,
}

const arm_reach = 24.0

// How many times the size of its outline the birthday letter's coloring has grown to.
pub fn swelling(breath: Int) -> F64 { 1.0 + 0.55 * F64(breath).pow(0.65) }

// The line once it has been through these stops.
pub fn Lineup.new(birthday: Birthday, stops: [Stop]) -> Lineup {
  var line = Lineup { marchers: [] }
  for id, letter in birthday.first_word.char_list() {
    line.marchers.push(Marcher { id, letter, is_host: letter == birthday.host.letter })
  }

  line.space_out()
  for i, stop in stops {
    line.pass(stop, birthday.first_word.size + i)
    line.breath = breath_after(stops[..i + 1])
    line.space_out()
  }

  line
}

pub fn Lineup.word(self) -> Text { @marchers.map(marcher => "{marcher.letter}").join("") }

pub fn Lineup.width(self) -> F64 { @marchers.sum(marcher => marcher.reach) * 2.0 }

// This reaches the top of the birthday letter's coloring or of its hat.
pub fn Lineup.height(self) -> F64 {
  max(swelling(@breath) * 52.0, swelling(@breath) * 22.0 + 76.0)
}

pub fn Lineup.mouth(self) -> Point {
  host = @marchers.first_where(it => it.is_host) else panic("no booth takes the birthday letter")
  Point { x: host.x, y: -50.0 }
}

pub fn Lineup.breathed_out(self) -> Lineup {
  var line = Lineup { marchers: @marchers }
  line.space_out()
  line
}

fn Lineup.pass(edit self, stop: Stop, id: Int) {
  @leaver = none
  match (stop.booth.change_to(@word().char_list()) else return) {
    :insert(at, letter) => @marchers.insert(at, Marcher { id, letter, is_host: false })
    :remove(at) => @leaver = @marchers.remove(at)
    :replace(at, letter) => {
      @leaver = @marchers[at]
      @marchers[at] = Marcher { id, letter, is_host: false }
    }
  }
}

// Centers the line on the origin, with each hand meeting the next.
fn Lineup.space_out(edit self) {
  host_reach = arm_reach + 2.0 + (swelling(@breath) - 1.0) * 22.0
  for edit marcher in @marchers {
    marcher.reach = if marcher.is_host { host_reach } else { arm_reach }
  }

  var hand = -@width() / 2.0
  for edit marcher in @marchers {
    marcher.x = hand + marcher.reach
    hand += marcher.reach * 2.0
  }
}

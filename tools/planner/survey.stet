// Tries every road in a town. The planner does that for millions of towns, so this numbers the
// words and corners, and doesn't use the game's own parade. The page's tests do, and they have the
// last say.
import /site/src/rules/booth { Booth }
import /site/src/rules/dictionary
import /site/src/rules/nonsense
import /site/src/rules/parade { Birthday }
import /site/src/rules/town { Corner, Heading, Town }
import /site/src/rules/words { Voice }
import ./ladders

type Spelling {
  text: Text,
  voice: Voice?,
  is_rare: Bool,
  is_judged: Bool,
  after: List<Int> = [],  // What each booth makes of it, if it's silent.
}

// All that some booths can spell from a first word, which is spelling 0, wherever they stand.
pub type Spellings { birthday: Birthday, booths: List<Booth>, all: List<Spelling> = [] }

pub fn Spellings.new(birthday: Birthday, booths: [Booth]) -> Spellings {
  var spellings = Spellings { birthday, booths }
  var done = spellings.number_of(birthday.first_word)
  while done < spellings.all.size {
    if spellings.all[done].voice == :silent {
      for booth in booths {
        made = spellings.number_of(booth.respell(spellings.all[done].text))
        spellings.all[done].after.push(made)
      }
    }

    done += 1
  }

  spellings
}

fn Spellings.number_of(edit self, text: Str) -> Int {
  if @all.find_where(it => it.text == text) is some(number) { return number }
  voice = dictionary.voice_in(@birthday.host, text)
  is_judged = voice is not none or nonsense.spellings.has(text)
  @all.push(Spelling { text, voice, is_rare: ladders.is_rare(text), is_judged })
  @all.size - 1
}

pub data Survey {
  // For each breath, the shortest road that's heard at its last booth, and makes a new, common word
  // at every one before it.
  neat_roads: Map<Int, Text> = Map(),
  most_breath: Int = 0,
  shortest_win: Int? = none,
  working_booths: Set<Int> = Set(),
  unjudged: Set<Text> = Set(),
}

type Junction { booth: Int?, exits: List<(u8, Int)>, is_cake: Bool, is_on_road: Bool = false }

type Surveyor {
  junctions: List<Junction>,
  is_seen: List<Bool>,
  directions: List<u8> = [],
  found: Survey = Survey {},
}

pub fn survey(spellings: Spellings, town: Town) -> Survey {
  junctions = List.filled_by(town.columns * town.rows, number => {
    corner = Corner { column: number % town.columns, row: number / town.columns }
    Junction {
      booth: spellings.booths.find_where(booth => town.booths.get(corner) == booth),
      exits: Heading.all
        .filter(heading => town.has_street(corner, corner.toward(heading)))
        .map(heading => ("NESW"[Int(heading)], number_in(town, corner.toward(heading)))),
      is_cake: corner == town.cake,
    }
  })

  var surveyor = Surveyor { junctions, is_seen: List.filled_by(spellings.all.size, i => i == 0) }
  surveyor.go_on(spellings, number_in(town, town.start), Marchers {})
  surveyor.found
}

fn number_in(town: Town, corner: Corner) -> Int { corner.row * town.columns + corner.column }

type Marchers { word: Int = 0, breath: Int = 0, is_neat: Bool = true }

fn Surveyor.go_on(edit self, spellings: Spellings, at: Int, marchers: Marchers) {
  @junctions[at].is_on_road = true
  for i in 0..@junctions[at].exits.size {
    (initial, next) = @junctions[at].exits[i]
    if @junctions[next].is_on_road { continue }
    @directions.push(initial)
    match @junctions[next].booth {
      some(booth) => @visit(spellings, next, booth, marchers)
      none if @junctions[next].is_cake => @finish(spellings, marchers)
      none => @go_on(spellings, next, marchers)
    }

    _ = @directions.pop()
  }

  @junctions[at].is_on_road = false
}

fn Surveyor.visit(edit self, spellings: Spellings, at: Int, booth: Int, before: Marchers) {
  if spellings.all[before.word].voice == :heard { return }
  word = spellings.all[before.word].after[booth]
  made = spellings.all[word]
  if not made.is_judged { @found.unjudged.add(made.text) }
  if made.voice is none { return }
  if word != before.word { @found.working_booths.add(at) }

  was_seen = replace(edit @is_seen[word], true)
  breath = before.breath + (if made.voice == :silent and not was_seen { 1 } else { 0 })
  is_neat = before.is_neat and not was_seen and not made.is_rare
  @go_on(spellings, at, Marchers { word, breath, is_neat })
  @is_seen[word] = was_seen
}

fn Surveyor.finish(edit self, spellings: Spellings, marchers: Marchers) {
  if spellings.all[marchers.word].voice != :heard { return }
  length = @directions.size
  if marchers.breath >= spellings.birthday.candles {
    @found.most_breath = max(@found.most_breath, marchers.breath)
    @found.shortest_win = min(@found.shortest_win else length, length)
  }

  is_beaten = @found.neat_roads.get(marchers.breath) is some(known) and known.size <= length
  if marchers.is_neat and not is_beaten {
    @found.neat_roads[marchers.breath] = @directions.utf8_lossy()
  }
}

// Chooses a town's booths, by climbing from word to word.
import random { Rng }
import /site/src/rules/booth { Booth }
import /site/src/rules/dictionary
import /site/src/rules/words { Host, Voice }

// The game accepts these, but nobody should have to know one to win or to earn a star.
const rare_words = """
  BUSTLER BUSTLERS BUTLE BUTLED KOB KOBS LIMBOS WHITS WITHE WITHES
  """

pub fn is_rare(word: Str) -> Bool { rare_words.words().list().has(word) }

pub data Rung { booth: Booth, word: Text, voice: Voice }

// For each silent word, the words that are one booth away. Rare ones are left out.
pub type Ladders { rungs: Map<Text, List<Rung>> }

pub fn Ladders.new(host: Host) -> Ladders {
  entries = dictionary.entries.filter(entry => entry.host == host and not is_rare(entry.spelling))
  var rungs = Map<Text, List<Rung>>()
  for from in entries.filter(entry => entry.voice == :silent) {
    rungs[from.spelling] = entries.flat_map(to => {
      booths_between(from.spelling, to.spelling)
        .map(booth => Rung { booth, word: to.spelling, voice: to.voice })
    })
  }

  Ladders { rungs }
}

pub fn Ladders.first_words(self) -> List<Text> { @rungs.keys() }

fn booths_between(from: Str, to: Str) -> List<Booth> {
  var booths = Set<Booth>()
  for gained in to.chars {
    booths.add(:add_first(gained))
    booths.add(:add_last(gained))
    for held in from.chars {
      booths.add(:add_after(held, gained))
      booths.add(:drop(held))
      booths.add(:swap(held, gained))
    }
  }

  booths.keys().filter(booth => from != to and booth.respell(from) == to)
}

// Looks for a way to take just this many breaths and then be heard. It uses the booths that the
// town has already where it can, and at most `spare` others.
pub fn Ladders.climb(
  self,
  edit rng: Rng,
  first_word: Str,
  breaths: Int,
  built: [Booth],
  spare: Int,
) -> Climb? {
  for _ in 0..300 {
    climb = @climb_once(edit rng, first_word, breaths, built) else continue
    if climb.new_booths.size <= spare { return climb }
  }

  none
}

pub data Climb { words: List<Text>, new_booths: List<Booth> = [] }

fn Ladders.climb_once(
  self,
  edit rng: Rng,
  first_word: Str,
  breaths: Int,
  take unused: List<Booth>,
) -> Climb? {
  var climb = Climb { words: [first_word] }
  for step in 0..=breaths {
    voice: Voice = if step < breaths { :silent } else { :heard }
    rungs = @rungs.get(climb.words[step]) else panic("a silent word has no rungs")
    choices = rungs.filter(rung => rung.voice == voice and not climb.words.has(rung.word))
    weights = choices.map(rung => if unused.has(rung.booth) { 20.0 } else { 1.0 })
    chosen = choices[try rng.weighted(weights)]
    climb.words.push(chosen.word)
    match unused.find(chosen.booth) {
      some(at) => _ = unused.remove(at)
      none => climb.new_booths.push(chosen.booth)
    }
  }

  climb
}

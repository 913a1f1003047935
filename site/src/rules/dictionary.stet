// Decides whether a spelling is a word, and whether the birthday letter is silent in it.
import ./phonics
import ./words { Host, Voice }

pub data Entry { host: Host, spelling: Text, said: Text, voice: Voice }

pub const entries: List<Entry> = read_entries()

fn read_entries() -> List<Entry> {
  var found = List<Entry>()
  for host in Host.all {
    for voice in Voice.all {
      for item in words.word_list(host, voice).words() {
        (spelling, some(said)) = item.cut('=') else panic("a word has no pronunciation")
        found.push(Entry { host, spelling, said, voice })
      }
    }
  }

  found
}

// Returns none for nonsense.
pub fn look_up(host: Host, spelling: Str) -> Entry? {
  claim if result is some(entry) {
    entries.has(entry) and entry.host == host and entry.spelling == spelling
  } else {
    every entry in entries { entry.host != host or entry.spelling != spelling }
  }

  entries.first_where(entry => entry.host == host and entry.spelling == spelling)
}

pub fn voice_in(host: Host, spelling: Str) -> Voice? {
  claim if result is some(voice) {
    any entry in entries {
      entry.host == host and entry.spelling == spelling and entry.voice == voice
    }
  } else {
    every entry in entries { entry.host != host or entry.spelling != spelling }
  }

  look_up(host, spelling)?.voice
}

// A mark made by hand could be a slip, so two witnesses have to agree with each one: the word's
// spelling and its pronunciation. The letter also has to appear just once, so that there's no doubt
// which one is meant.
const is_every_mark_right: Bool = entries.all(is_marked_right)

claim is_every_mark_right

fn is_marked_right(entry: Entry) -> Bool {
  entry.spelling.count("{entry.host.letter}") == 1
    and (entry.voice == :silent) == is_spelled_silent(entry.host, entry.spelling)
    and phonics.voice_of(entry.host.letter, entry.spelling, entry.said) == entry.voice
}

// These are the rules of spelling that are taught in school.
fn is_spelled_silent(host: Host, spelling: Str) -> Bool {
  match host {
    :k => spelling.starts_with("KN")
    :b => spelling.trim_suffix("S").ends_with("MB")
    :g => spelling.trim_suffix("S").ends_with("GN") or spelling.contains("GH")
    :w => spelling.starts_with("WR")
    :u => spelling.starts_with("GUI") or spelling.starts_with("BUI") or spelling.contains("GUE")
    :t => spelling.contains("STL")
    // A word's only vowel has to be heard, as in ME. CAFE came from French.
    :e => has_quiet_ending(spelling)
      and has_vowel_besides_e(spelling)
      and not spelling.starts_with("CAFE")
  }
}

// ES is a syllable after a hiss, as in RACES and CAGES, and ED is one after a D or a T, as in
// FADED.
fn has_quiet_ending(spelling: Str) -> Bool {
  match spelling.char_list() {
    [.., 'E'] => true
    [.., before, 'E', 'S'] => before is not 'C' | 'G' | 'S' | 'X' | 'Z'
    [.., before, 'E', 'D'] => before is not 'D' | 'T'
    else => false
  }
}

fn has_vowel_besides_e(spelling: Str) -> Bool { spelling.bytes.any(letter => "AIOUY".has(letter)) }

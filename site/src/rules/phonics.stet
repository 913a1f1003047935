// Sounds a word out letter by letter, to find which letters its pronunciation needs.
import ./words { Voice }

// The sounds that a letter can make, as words.stet writes them.
fn sounds_of(letter: Char) -> List<Text> {
  match letter {
    'A' => ["a", "ah", "ay", "u"]
    'E' => ["e", "ee", "ay", "i", "uh"]
    'I' => ["i", "y"]
    'O' => ["o", "oh", "oo", "u", "aw", "ow"]
    'U' => ["u", "oo", "yoo", "w"]
    'C' => ["k", "s", "ss"]
    'D' => ["d", "t"]
    'G' => ["g", "j", "f"]
    'L' => ["l", "ul"]
    'Q' => ["k"]
    'S' => ["s", "ss", "z"]
    'W' => ["w", "yoo"]
    'X' => ["ks"]
    'Y' => ["y", "ee"]
    else => ["{letter}".lower_ascii()]
  }
}

// E, H and W often only color the sound before them, as in KNEE, WHIT and KNOW. Other letters do
// that only in a pair, as in WAIT.
fn can_blend_in(before: Char, letter: Char) -> Bool {
  letter is 'E' | 'H' | 'W' or "{before}{letter}" is "AI" | "CK" | "EA" | "EI" | "OU"
}

// A letter is silent if the others account for the whole pronunciation, and heard if it takes one
// of the letter's own sounds as well. Returns none if neither reading fits, or if both do.
pub fn voice_of(letter: Char, spelling: Str, said: Str) -> Voice? {
  sounds = said.replace("-", "")
  if sounds.is_empty() { return none }
  [voice] = Voice.all.filter(it => can_be_read(spelling, sounds, letter, it)) else return none
  voice
}

fn can_be_read(spelling: Str, said: Str, judged: Char, voice: Voice) -> Bool {
  // For each way to read the letters so far, this has what's left of the pronunciation.
  var rests: List<Text> = [said]
  letters = spelling.char_list()
  for at, letter in letters {
    if letter == judged and voice == :silent { continue }
    var sounds = sounds_of(letter)

    // A spare e marks a long vowel, as in "lite". It could hide an E that's heard, so a word that's
    // judged for its E has to do without, as in "lyk".
    if judged != 'E' { sounds += sounds.map(sound => "{sound}e") }
    if at > 0 and letter != judged and can_blend_in(letters[at - 1], letter) { sounds.push("") }

    // KNIGHT and WROUGHT have a silent letter besides their G.
    if at == 0 and letter != judged and letters is ['K', 'N', ..] | ['W', 'R', ..] {
      sounds.push("")
    }

    rests = rests.flat_map(rest => after_any(sounds, rest))
  }

  rests.has("")
}

fn after_any(sounds: [Text], said: Str) -> List<Text> {
  sounds.filter_map(sound => "{try said.strip_prefix(sound)}")
}

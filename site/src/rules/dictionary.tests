import ./nonsense

test "the K is silent from KNEE to KNIT, and heard in KIT" {
  expect voice_in(:k, each("KNEE", "KNEW", "KNOW", "KNOT", "KNIT")) == :silent
  expect voice_in(:k, "KIT") == :heard
}

test "the B in LAMB and the G in SIGN are silent" {
  expect voice_in(:b, "LAMB") == :silent and voice_in(:b, "LIMBO") == :heard
  expect voice_in(:g, "SIGN") == :silent and voice_in(:g, "HUGE") == :heard
}

test "a word is judged only for its own birthday letter" {
  expect voice_in(:u, "BUILD") == :silent
  expect voice_in(:b, "BUILD") is none
}

test "nonsense isn't found" {
  expect look_up(:k, each("", "K", "KNEO", "knee", "KNEE=nee")) is none
}

test "no word is listed twice" {
  expect Set.of(entries.map(entry => entry.spelling)).size == entries.size
}

test "the witnesses agree with each mark, and would catch it if it were turned round" {
  for entry in entries {
    voice: Voice = if entry.voice == :silent { :heard } else { :silent }
    expect is_marked_right(entry) and not is_marked_right(Entry { ..entry, voice })
  }
}

fn accepted_marks(host: Host, spelling: Str, said: Str) -> List<Voice> {
  Voice.all.filter(voice => is_marked_right(Entry { host, spelling, said, voice }))
}

// Not all of these words are in the game, but a new town could bring them in.
test accepted_marks {
  :e, "ME", "mee"           => [:heard]
  :e, "SHE", "shee"         => [:heard]
  :e, "THE", "thuh"         => [:heard]
  :e, "BED", "bed"          => [:heard]
  :e, "MISTAKE", "mis-tayk" => [:silent]
  :g, "FIGHT", "fite"       => [:silent]
  :b, "THUMB", "thum"       => [:silent]
  :t, "CASTLE", "kass-ul"   => [:silent]
  :e, "CAKES", "kayks"      => [:silent]
  :e, "CAGES", "kay-jiz"    => [:heard]
  :e, "CAFES", "ka-fayz"    => [:heard]
  :e, "BAKED", "baykt"      => [:silent]
  :e, "FADED", "fay-did"    => [:heard]
  :e, "DUE", "dyoo"         => [:silent]
  :g, "SIGNS", "sinez"      => [:silent]
  :g, "OUGHT", "awt"        => [:silent]
  :u, "VAGUE", "vayg"       => [:silent]
  :u, "VALUE", "val-yoo"    => [:heard]
  :w, "WRECK", "rek"        => [:silent]
  :w, "WAIT", "wayt"        => [:heard]
}

test "a word that breaks a rule of spelling gets no mark, until the rule has been mended" {
  expect accepted_marks(:e, "ACME", "ak-mee") == []
  expect accepted_marks(:g, "GHOST", "gohst") == []
  expect accepted_marks(:g, "LOUGH", "lok") == []
  expect accepted_marks(:k, "KNISH", each("k-nish", "cuh-nish")) == []
}

test "a word that has its letter twice, or not at all, gets no mark" {
  expect accepted_marks(:k, "KNOCK", "nok") == [] and accepted_marks(:k, "KINK", "kink") == []
  expect accepted_marks(:k, "CAT", "kat") == []
}

test "no word is accepted if its pronunciation is missing, has lost its start or runs on" {
  for entry in entries {
    for said in ["", entry.said[1..], "{entry.said}p"] {
      expect accepted_marks(entry.host, entry.spelling, said) == []
    }
  }
}

test "no spelling is both a word and nonsense, even at different letters' parties" {
  expect entries.filter(entry => nonsense.spellings.has(entry.spelling)) == []
}

// Each of these looks like a word with a regular ending, so it needs a reason to be nonsense.
const endings_of_past_tenses: List<Text> = ["BUILTS", "GAVED", "KNEWS", "MADES", "WROTER", "WROTES"]
const wrong_past_tenses: List<Text> = ["TAKED", "WRITED"]
const endings_of_adjectives: List<Text> = ["NIGHS", "SAMES"]

test "a word with a regular ending added isn't called nonsense without a reason" {
  var regular = List<Text>()
  for entry in entries {
    word = entry.spelling
    if word.ends_with("S") or word.ends_with("ED") { continue }
    endings = if word.ends_with("E") { "SDR" } else { "S" }
    for ending in endings.chars { regular.push("{word}{ending}") }
  }

  expect regular.filter(it => nonsense.spellings.has(it)).sorted()
    == (endings_of_past_tenses + wrong_past_tenses + endings_of_adjectives).sorted()
}

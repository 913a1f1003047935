test "the K is silent from KNEE to KNIT, and heard in KIT" {
  expect voice_in(:k, each("KNEE", "KNEW", "KNOW", "KNOT", "KNIT")) == :silent
  expect voice_in(:k, "KIT") == :heard
}

test "the B in LAMB and the G in SIGN are silent" {
  expect voice_in(:b, "LAMB") == :silent and voice_in(:b, "LIMBO") == :heard
  expect voice_in(:g, "SIGN") == :silent and voice_in(:g, "HUGE") == :heard
}

test "a word is judged only for its own birthday letter" {
  expect voice_in(:u, "BUILD") == :silent
  expect voice_in(:b, "BUILD") is none
}

test "nonsense isn't found" {
  expect look_up(:k, each("", "K", "KNEO", "knee", "KNEE=nee")) is none
}

test "no word is listed twice" {
  expect Set.of(entries.map(entry => entry.spelling)).size == entries.size
}

test "the witnesses agree with each mark, and would catch it if it were turned round" {
  for entry in entries {
    voice: Voice = if entry.voice == :silent { :heard } else { :silent }
    expect is_marked_right(entry) and not is_marked_right(Entry { ..entry, voice })
  }
}

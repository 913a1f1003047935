fn after(sign: Str, spelling: Str) -> Text {
  (Booth.parse(sign) else panic("that isn't a sign")).respell(spelling)
}

test "a booth adds, drops or swaps a letter" {
  expect after("C+", "LIMB") == "CLIMB"
  expect after("+O", "LIMB") == "LIMBO"
  expect after("I+S", "WRIT") == "WRIST"
  expect after("-N", "KNIT") == "KIT"
  expect after("O>I", "KNOT") == "KNIT"
}

test "of two letters that are alike, a booth takes the last" {
  expect after("E>W", "KNEE") == "KNEW"
  expect after("-N", "KNOWN") == "KNOW"
  expect after("E+L", "KNEES") == "KNEELS"
}

test "a word without the booth's letter goes by unchanged" {
  expect after(each("-S", "O>I", "I+S"), "KNEE") == "KNEE"
  expect after("-S", "") == ""
}

test "other signs aren't booths" {
  expect Booth.parse(each("", ".", "@", "EW", "E=W", "E>WW")) is none
}

test "a letter is heard if the pronunciation can't do without it" {
  expect voice_of('K', "KNIT", "nit") == :silent and voice_of('K', "KIT", "kit") == :heard
  expect voice_of('G', "LIGHT", "lite") == :silent and voice_of('G', "GHOST", "gohst") == :heard
  expect voice_of('E', "SAKE", "sayk") == :silent and voice_of('E', "SAKE", "sah-kee") == :heard
}

test "an E isn't judged by counting syllables" {
  expect voice_of('E', "ME", "mee") == :heard and voice_of('E', "BED", "bed") == :heard
  expect voice_of('E', "MISTAKE", "mis-tayk") == :silent
}

test "a sound that another letter makes isn't put down to this one" {
  expect voice_of('G', "FIGHT", "fite") == :silent
  expect voice_of('U', "GUIDABLE", "gide-a-bul") == :silent
}

test "there's no verdict on a pronunciation that isn't the word's" {
  expect voice_of('K', "KNIT", each("", "-", " ", "ni", "it", "nits", "tin", "lam", "NIT")) is none
  expect voice_of('E', each("HE", "WE", "E"), each("", "-")) is none
}

test "there's no verdict if the word can be read both ways" {
  expect voice_of('C', "SCENT", "ssent") is none
  expect voice_of('K', "NIT", "nit") is none
}

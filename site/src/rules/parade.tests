import ./town { Town }

// A road down one straight street, which has these signs on it, for `length` corners.
fn road_past(signs: Str, length: Int?) -> Road {
  marks = "@ {signs} #".words().list().map(mark => mark.pad_end(3))
  town = Town.parse(marks.join(" === "))
  directions = "E".repeat(length else (marks.size - 1))
  Road.following(town, directions) else panic("the street is too short")
}

fn march_past(signs: Str, candles: Int = 4, length: Int? = none) -> Parade {
  march(Birthday { host: :k, first_word: "KNEE", candles }, road_past(signs, length))
}

test "KNEE becomes KNEW, KNOW, KNOT and KNIT, and KIT goes off" {
  parade = march_past("E>W E>O W>T O>I -N")
  expect parade.stops.map(stop => stop.word) == ["KNEW", "KNOW", "KNOT", "KNIT", "KIT"]
  expect parade.stops.map(stop => stop.distance) == [1, 2, 3, 4, 5]
  expect parade.breath == 4 and parade.ending == :blast
}

test "one breath too few isn't enough, and the word that's heard gives none" {
  expect march_past("E>W E>O W>T O>I -N", candles: 5).ending == :short_of_breath
}

test "the letter has to speak at the last booth before the cake" {
  expect march_past("E>W E>O W>T O>I -N +S").ending == :blurted
  expect march_past("E>W E>O W>T O>I -N", length: 5).ending == :blurted
  expect march_past("E>W E>O W>T O>I -N . .").ending == :blast
}

test "a letter that's both short of breath and in the wrong place is told about its breath" {
  expect march_past("E>W E>O W>T O>I -N +S", candles: 5).ending == :short_of_breath
  expect march_past("E>W E>O W>T O>I -N", candles: 5, length: 5).ending == :short_of_breath
}

test "a word that's been seen before gives no breath, and nor does the first" {
  parade = march_past("E>W W>E E>W -S")
  expect parade.stops.map(stop => stop.effect) == [:breath, :repeat, :repeat, :repeat]
  expect parade.breath == 1 and parade.ending == :never_heard
}

test "nonsense stops the parade, even if the next booth would mend it" {
  parade = march_past("E>O O>W")
  expect parade.stops.map(stop => stop.word) == ["KNEO"] and parade.ending == :sat_down
}

test "a road with no booths makes no sound" {
  expect march_past(".").ending == :never_heard
  expect march_past(".", length: each(0, 1)).ending == :road_ran_out
}

fn streets_walked_past(signs: Str, length: Int) -> Int {
  march_past(signs, length: length).streets_walked(road_past(signs, length))
}

// The cake is one street past the last sign. KNEW is silent, KEEL is heard, and KNEO is nonsense.
test streets_walked_past {
  ". .", 3       => 3
  "E>W .", 2     => 2
  "E>W W>E .", 4 => 4
  "+L -N .", 4   => 4
  "+L -N .", 3   => 2
  "+L -N +S", 4  => 2
  "E>O .", 3     => 1
}

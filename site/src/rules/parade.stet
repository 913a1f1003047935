// What happens when a word marches along a road.
import ./booth { Booth }
import ./dictionary { voice_in }
import ./road { Road, Visit }
import ./words { Host }

// Whose birthday it is, the word that they set off in, and how many breaths their cake needs.
pub data Birthday { host: Host, first_word: Text, candles: Int }

// What a booth's word does for the birthday letter. A `repeat` is silent, but isn't new.
pub type Effect = breath | repeat | heard | nonsense

pub data Stop { distance: Int, booth: Booth, word: Text, effect: Effect }

pub type Ending =
  | blast
  | short_of_breath
  | blurted  // It had breath enough, but wasn't on its way from the last booth to the cake.
  | sat_down
  | never_heard
  | road_ran_out

pub data Parade { stops: List<Stop>, breath: Int, ending: Ending }

pub fn march(birthday: Birthday, road: Road) -> Parade {
  spec last_word = result.stops.last()?.word else birthday.first_word
  spec last_voice = voice_in(birthday.host, last_word)
  spec has_stops = result.stops.size > 0
  spec is_heard = has_stops and last_voice == :heard
  spec stays_silent = not has_stops or last_voice == :silent
  spec has_breath = result.breath >= birthday.candles
  spec is_finished = road.reaches_cake() and result.stops.size == road.visits().size
  claim result.stops == stops_along(birthday, road.visits())
  claim result.breath == result.stops.count(stop => stop.effect == :breath)
  claim (result.ending == :blast) == (is_heard and has_breath and is_finished)
  claim (result.ending == :blurted) == (is_heard and has_breath and not is_finished)
  claim (result.ending == :short_of_breath) == (is_heard and not has_breath)
  claim (result.ending == :sat_down) == (has_stops and last_voice is none)
  claim (result.ending == :never_heard) == (stays_silent and road.reaches_cake())
  claim (result.ending == :road_ran_out) == (stays_silent and not road.reaches_cake())

  // No win comes cheap. It takes a booth for each candle, and one more to speak at.
  claim if result.ending == :blast { road.visits().size > birthday.candles }

  visits = road.visits()
  stops = stops_along(birthday, visits)
  breath = breath_after(stops)
  ending: Ending = match stops.last()?.effect {
    some(:nonsense) => :sat_down
    some(:heard) if breath < birthday.candles => :short_of_breath
    some(:heard) if road.reaches_cake() and stops.size == visits.size => :blast
    some(:heard) => :blurted
    else => if road.reaches_cake() { :never_heard } else { :road_ran_out }
  }

  Parade { stops, breath, ending }
}

// How far the marchers get along the road that this parade took. Nonsense stops them at its booth.
// So does a letter that's heard, unless that's the last booth on a road to the cake.
pub fn Parade.streets_walked(self, road: Road) -> Int {
  whole_road = road.corners.size - 1
  last = @stops.last() else return whole_road
  match last.effect {
    :breath | :repeat => whole_road
    :heard if road.reaches_cake() and @stops.size == road.visits().size => whole_road
    :heard | :nonsense => last.distance
  }
}

pub fn breath_after(stops: [Stop]) -> Int { stops.count(stop => stop.effect == :breath) }

fn stops_along(birthday: Birthday, visits: [Visit]) -> List<Stop> {
  // Each booth works on the word that the one before it made.
  claim result.size <= visits.size
  claim every i in 0..result.size {
    result[i].word == visits[i].booth.respell(word_before(birthday, result, i))
  }

  claim every i in 0..result.size {
    result[i].distance == visits[i].distance and result[i].booth == visits[i].booth
  }

  claim every i in 0..result.size { is_judged_right(birthday, result, i) }

  // The parade goes on for just as long as the letter stays silent.
  claim every i in 1..result.size { is_silent(birthday, result[i - 1]) }
  claim if result.size < visits.size {
    result.size > 0 and not is_silent(birthday, result[result.size - 1])
  }

  var stops = List<Stop>()
  for visit in visits {
    word = visit.booth.respell(word_before(birthday, stops, stops.size))
    is_new = word != birthday.first_word and stops.all(stop => stop.word != word)
    effect: Effect = match voice_in(birthday.host, word) {
      some(:silent) => if is_new { :breath } else { :repeat }
      some(:heard) => :heard
      none => :nonsense
    }

    stops.push(Stop { distance: visit.distance, booth: visit.booth, word, effect })
    if effect is :heard | :nonsense { break }
  }

  stops
}

// The word that arrives at a stop. Past the last stop, it's the word that the parade ends with.
pub fn word_before(birthday: Birthday, stops: [Stop], index: Int) -> Text {
  claim result == (stops[..index].last()?.word else birthday.first_word)

  if index == 0 { birthday.first_word } else { stops[index - 1].word }
}

spec fn is_silent(birthday: Birthday, stop: Stop) -> Bool {
  voice_in(birthday.host, stop.word) == :silent
}

spec fn is_judged_right(birthday: Birthday, stops: [Stop], index: Int) -> Bool {
  stop = stops[index]
  voice = voice_in(birthday.host, stop.word)
  is_new = stop.word != birthday.first_word and every i in 0..index { stops[i].word != stop.word }
  (stop.effect == :breath) == (voice == :silent and is_new)
    and (stop.effect == :heard) == (voice == :heard)
    and (stop.effect == :nonsense) == (voice is none)
}

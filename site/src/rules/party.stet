// A party is a town, a birthday, and two roads that win it.
import ./parade { Birthday }
import ./road { Road }
import ./town { Town }

pub data Party {
  place: Text,
  invitation: Text,
  birthday: Birthday,
  town: Town,
  hint_directions: Text,  // The road that hints follow, which blows out this cake.
  star_directions: Text,  // A road that earns the star.
  most_breath: Int,       // No road in the town makes a bigger blast than this.
}

// The same party on another birthday. Its hinted road has just enough breath for the first cake, so
// on a bigger one the hints follow the star's road.
pub fn Party.with_candles(self, candles: Int) -> Party {
  claim result.birthday == Birthday { ..@birthday, candles }
  claim result.place == @place and result.most_breath == @most_breath
  claim identical(result.town, @town)

  hint_directions = if candles > @birthday.candles { @star_directions } else { @hint_directions }
  Party { ..self, birthday: Birthday { ..@birthday, candles }, hint_directions }
}

// A cake grows from its first size, for as long as some road has breath enough for it.
pub fn Party.allows_candles(self, candles: Int) -> Bool {
  @birthday.candles <= candles <= @most_breath
}

pub fn Party.hinted_road(self) -> Road {
  claim identical(result.town, @town)

  Road.following(@town, @hint_directions) else panic("a hint breaks the rules of the road")
}

// The hinted road as far as this many booths. With the last booth comes the rest of the way.
pub fn Party.hint(self, booths: Int) -> Road {
  require booths > 0
  spec whole = @hinted_road()
  claim identical(result.town, @town) and whole.corners.starts_with(result.corners)
  claim if booths < whole.visits().size {
    result.corners.size == whole.visits()[booths - 1].distance + 1
  } else {
    result.corners == whole.corners
  }

  var road = @hinted_road()
  visits = road.visits()
  if booths < visits.size { road.cut_back_to(road.corners[visits[booths - 1].distance]) }
  road
}

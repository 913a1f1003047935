// The parties, in the order that they're played. town.stet says how to read a plan.
import ./dictionary
import ./parade { Birthday }
import ./road { Road }
import ./surprises/grand { grand }
import ./surprises/middling { middling }
import ./surprises/small { small }
import ./town { Town }

pub data Party {
  place: Text,
  invitation: Text,
  birthday: Birthday,
  town: Town,
  hint_directions: Text,  // The road that hints follow, which blows out this cake.
  star_directions: Text,  // A road that earns the star.
  most_breath: Int,       // No road in the town makes a bigger blast than this.
}

pub const parties: List<Party> = eight_towns + surprises

// Saves go by place, and players go by number, so these keep their names and their order.
pub const surprises: List<Party> = small + middling + grand

// Each of these has a flag of its own.
pub const eight_towns: List<Party> = [
  little_knocking,
  crumb_common,
  gnome_green,
  wrens_wreck,
  biscuit_bay,
  whistle_stop,
  mute_lane,
  great_knocking,
]

// The build draws each hinted road, and marches it by the game's own rules.
const can_every_town_be_won: Bool = parties.all(is_solved)

claim can_every_town_be_won

fn is_solved(party: Party) -> Bool {
  parade.march(party.birthday, party.hinted_road()).ending == :blast
}

// The same goes for each cake that a party's can grow to.
const can_every_cake_be_blown_out: Bool = parties.all(is_every_cake_solved)

claim can_every_cake_be_blown_out

fn is_every_cake_solved(party: Party) -> Bool {
  for candles in party.birthday.candles..=party.most_breath {
    if not is_solved(party.with_candles(candles)) { return false }
  }

  true
}

const can_every_star_be_earned: Bool = parties.all(earns_its_star)

claim can_every_star_be_earned

fn earns_its_star(party: Party) -> Bool {
  road = Road.following(party.town, party.star_directions) else return false
  marched = parade.march(party.birthday, road)
  marched.ending == :blast and marched.breath == party.most_breath
}

// Wins and roads are saved by place, so two parties in one place would share theirs.
const has_every_party_its_own_place: Bool =
  parties.all(party => { parties.count(other => other.place == party.place) == 1 })

claim has_every_party_its_own_place

// No booth makes a party's first word, so the parade never looks it up.
const does_every_party_start_silent: Bool = parties.all(party => {
  dictionary.voice_in(party.birthday.host, party.birthday.first_word) == :silent
})

claim does_every_party_start_silent

// The same party on another birthday. Its hinted road has just enough breath for the first cake, so
// on a bigger one the hints follow the star's road.
pub fn Party.with_candles(self, candles: Int) -> Party {
  claim result.birthday == Birthday { ..@birthday, candles }
  claim result.place == @place and result.most_breath == @most_breath
  claim identical(result.town, @town)

  hint_directions = if candles > @birthday.candles { @star_directions } else { @hint_directions }
  Party { ..self, birthday: Birthday { ..@birthday, candles }, hint_directions }
}

// A cake grows from its first size, for as long as some road has breath enough for it.
pub fn Party.allows_candles(self, candles: Int) -> Bool {
  @birthday.candles <= candles <= @most_breath
}

// Whether this is one of the game's parties, with its first cake or one that it can grow to.
pub fn Party.is_in_game(self) -> Bool {
  claim if result {
    any first in parties {
      first.place == @place and first.town == @town and first.birthday.candles <= @birthday.candles
    }
  }

  candles = @birthday.candles
  parties.any(first => first.allows_candles(candles) and first.with_candles(candles) == self)
}

pub fn Party.hinted_road(self) -> Road {
  claim identical(result.town, @town)

  Road.following(@town, @hint_directions) else panic("a hint breaks the rules of the road")
}

// The hinted road as far as this many booths. With the last booth comes the rest of the way.
pub fn Party.hint(self, booths: Int) -> Road {
  require booths > 0
  spec whole = @hinted_road()
  claim identical(result.town, @town) and whole.corners.starts_with(result.corners)
  claim if booths < whole.visits().size {
    result.corners.size == whole.visits()[booths - 1].distance + 1
  } else {
    result.corners == whole.corners
  }

  var road = @hinted_road()
  visits = road.visits()
  if booths < visits.size { road.cut_back_to(road.corners[visits[booths - 1].distance]) }
  road
}

const little_knocking = Party {
  place: "Little Knocking",
  invitation: "It's the silent K's birthday, and it has never once been heard.",
  birthday: Birthday { host: :k, first_word: "KNEE", candles: 4 },
  town: Town.parse("""
     .  === E>W ===  .  === E>O ===  .
     |       |       |               |
     @  ===  .       .  ===  .  === W>T
     |       |       |       |       |
     .  ===  +L ===  .  === O>I ===  .
     |               |       |
     .  ===  .  ===  -N ===  .  ===  #
    """),
  hint_directions: "NEEEESSWWSEE",
  star_directions: "NEEEESSWWSEE",
  most_breath: 4,
}

const crumb_common = Party {
  place: "Crumb Common",
  invitation: "The B has stood at the back of LAMB all its life. Today it wants to dance.",
  birthday: Birthday { host: :b, first_word: "LAMB", candles: 5 },
  town: Town.parse("""
     @  ===  .  ===  +S ===  .  ===  C+ ===  .
     |       |       |       |               |
     .  ===  .  ===  .  ===  .       .  ===  -S
     |       |       |       |       |       |
     .       .  === J>L ===  .       -C ===  #
     |       |       |       |       |       |
     .  === L>J ===  .  === A>I ===  .  ===  +O
    """),
  hint_directions: "EESSSENNNEESWSSEN",
  star_directions: "SSSENNNESSSENNNEESWSSEN",
  most_breath: 7,
}

const gnome_green = Party {
  place: "Gnome Green",
  invitation: "The G in SIGN has something big to say. Hugh is invited, so his name counts.",
  birthday: Birthday { host: :g, first_word: "SIGN", candles: 6 },
  town: Town.parse("""
     @  ===  .  ===  +T ===  .  === H>E ===  .
     |       |       |       |       |       |
    N>H ===  .       .      S>L ===  .       #
     |       |       |       |       |       |
     .  === S>N ===  .  ===  .  === I>U ===  .
     |       |               |       |       |
    L>N ===  .  ===  .  ===  -T ===  .  === N>H
    """),
  hint_directions: "SENESSWSEEEENWNNES",
  star_directions: "SENEESSWWWSEEEEENWNNES",
  most_breath: 7,
}

const wrens_wreck = Party {
  place: "Wren's Wreck",
  invitation: "The W in WROTE has always had to put it in writing. Not this year.",
  birthday: Birthday { host: :w, first_word: "WROTE", candles: 6 },
  town: Town.parse("""
     .  === R>H ===  .  ===  -E ===  .  === I+S
     |               |       |       |       |
    O>I ===  .  ===  -H ===  .  ===  .       .
     |       |       |       |       |       |
     @  ===  .  ===  .  ===  +S ===  .  ===  -S
     |       |       |               |       |
    T+H ===  .  ===  .  ===  .  === I>E      #
     |       |       |       |               |
     .  ===  .  ===  .       .  ===  .  ===  -R
    """),
  hint_directions: "NEESENNEESSWSWSEEN",
  star_directions: "NESSWSEENNENWNEEESSWSWSEEN",
  most_breath: 8,
}

const biscuit_bay = Party {
  place: "Biscuit Bay",
  invitation: "The U in GUISE feels like a guest at its own party. If only it knew a Q.",
  birthday: Birthday { host: :u, first_word: "GUISE", candles: 7 },
  town: Town.parse("""
     +S ===  .  === G>B ===  .  ===  -S ===  .
     |       |       |       |               |
     .  ===  .  ===  .  === E>D ===  .  ===  .
             |               |       |       |
    S>D ===  .       .  ===  .  ===  .  === D>T
     |       |       |               |       |
     .  ===  .      S>L ===  .  === B>G ===  #
     |       |       |       |       |       |
     @  ===  .  ===  .  === D>L ===  .  === G>Q
    """),
  hint_directions: "EENNENWWWNEEEEESSWSSEN",
  star_directions: "NNESSEENWNENWWWNEEEEESSWSSEN",
  most_breath: 8,
}

const whistle_stop = Party {
  place: "Whistle Stop",
  invitation: "In all this HUSTLE, nobody has ever stopped to listen to the T.",
  birthday: Birthday { host: :t, first_word: "HUSTLE", candles: 7 },
  town: Town.parse("""
     @  ===  .       .  === S>D ===  .  ===  #
     |       |       |       |       |       |
     +R ===  .  === R>S      .  === R>H ===  .
     |       |       |       |       |       |
     .  === H>B ===  .  ===  +D      .  ===  .
             |       |       |       |       |
     .  ===  .       .  ===  .  === H>B ===  .
     |       |               |       |       |
     -S ===  .  === B>R ===  .  ===  .  ===  -L
    """),
  hint_directions: "SESSSEENWNNNEESSSSENNNN",
  star_directions: "SEESWSWSEEENNNESSSENNNN",
  most_breath: 8,
}

const mute_lane = Party {
  place: "Mute Lane",
  invitation: "The E in CAKE does all the work, and the A gets the credit. It needs a coffee.",
  birthday: Birthday { host: :e, first_word: "CAKE", candles: 8 },
  town: Town.parse("""
     .  ===  .  === K>M === L>T === I>A ===  .  === M>L
     |       |               |       |       |       |
     .  === K>F ===  .  ===  .  ===  .  ===  .  ===  .
     |       |       |       |       |
    B>L ===  .  === A>I ===  .  === T>S ===  .  ===  .
     |               |       |                       |
     @  ===  .       .  === M>F ===  .  === L>F ===  .
     |       |       |       |       |       |       |
    C>B ===  .  ===  .  === S>C ===  .  ===  .  ===  #
    """),
  hint_directions: "SEENNWWNNEEEESSWSSEEE",
  star_directions: "SEENNWWNNEEEEEESWWSEESWWWSEEE",
  most_breath: 9,
}

const great_knocking = Party {
  place: "Great Knocking",
  invitation: "Years have passed, and they've mended the bunting. The K would like another word.",
  birthday: Birthday { host: :k, first_word: "KNIT", candles: 9 },
  town: Town.parse("""
     @  ===  .  === T>B ===  .  ===  .  ===  +S ===  #
     |       |       |       |       |       |       |
     .  ===  .  ===  .  ===  .  === T>W ===  .  ===  -N
     |               |       |               |       |
     .  === I>O ===  .  ===  -N ===  .  === B>W ===  .
             |               |       |       |       |
    W>E ===  .  === O>E ===  .  === S>N ===  .       .
     |       |               |       |               |
     .  ===  +D ===  .  === D>S ===  .  ===  .  === S>L
    """),
  hint_directions: "SSEENEENESSSWNWSWWWSEEEEEENNNN",
  star_directions: "ESWSEENNEEESSSWNWSWWWSEEEEEENNNN",
  most_breath: 11,
}

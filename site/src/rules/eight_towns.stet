// The eight towns, which have a flag each. town.stet says how to read a plan.
import ./parade { Birthday }
import ./party { Party }
import ./town { Town }

pub const eight_towns: List<Party> = [
  little_knocking,
  crumb_common,
  gnome_green,
  wrens_wreck,
  biscuit_bay,
  whistle_stop,
  mute_lane,
  great_knocking,
]

const little_knocking = Party {
  place: "Little Knocking",
  invitation: "It's the silent K's birthday, and it has never once been heard.",
  birthday: Birthday { host: :k, first_word: "KNEE", candles: 4 },
  town: Town.parse("""
     .  === E>W ===  .  === E>O ===  .
     |       |       |               |
     @  ===  .       .  ===  .  === W>T
     |       |       |       |       |
     .  ===  +L ===  .  === O>I ===  .
     |               |       |
     .  ===  .  ===  -N ===  .  ===  #
    """),
  hint_directions: "NEEEESSWWSEE",
  star_directions: "NEEEESSWWSEE",
  most_breath: 4,
}

const crumb_common = Party {
  place: "Crumb Common",
  invitation: "The B has stood at the back of LAMB all its life. Today it wants to dance.",
  birthday: Birthday { host: :b, first_word: "LAMB", candles: 5 },
  town: Town.parse("""
     @  ===  .  ===  +S ===  .  ===  C+ ===  .
     |       |       |       |               |
     .  ===  .  ===  .  ===  .       .  ===  -S
     |       |       |       |       |       |
     .       .  === J>L ===  .       -C ===  #
     |       |       |       |       |       |
     .  === L>J ===  .  === A>I ===  .  ===  +O
    """),
  hint_directions: "EESSSENNNEESWSSEN",
  star_directions: "SSSENNNESSSENNNEESWSSEN",
  most_breath: 7,
}

const gnome_green = Party {
  place: "Gnome Green",
  invitation: "The G in SIGN has something big to say. Hugh is invited, so his name counts.",
  birthday: Birthday { host: :g, first_word: "SIGN", candles: 6 },
  town: Town.parse("""
     @  ===  .  ===  +T ===  .  === H>E ===  .
     |       |       |       |       |       |
    N>H ===  .       .      S>L ===  .       #
     |       |       |       |       |       |
     .  === S>N ===  .  ===  .  === I>U ===  .
     |       |               |       |       |
    L>N ===  .  ===  .  ===  -T ===  .  === N>H
    """),
  hint_directions: "SENESSWSEEEENWNNES",
  star_directions: "SENEESSWWWSEEEEENWNNES",
  most_breath: 7,
}

const wrens_wreck = Party {
  place: "Wren's Wreck",
  invitation: "The W in WROTE has always had to put it in writing. Not this year.",
  birthday: Birthday { host: :w, first_word: "WROTE", candles: 6 },
  town: Town.parse("""
     .  === R>H ===  .  ===  -E ===  .  === I+S
     |               |       |       |       |
    O>I ===  .  ===  -H ===  .  ===  .       .
     |       |       |       |       |       |
     @  ===  .  ===  .  ===  +S ===  .  ===  -S
     |       |       |               |       |
    T+H ===  .  ===  .  ===  .  === I>E      #
     |       |       |       |               |
     .  ===  .  ===  .       .  ===  .  ===  -R
    """),
  hint_directions: "NEESENNEESSWSWSEEN",
  star_directions: "NESSWSEENNENWNEEESSWSWSEEN",
  most_breath: 8,
}

const biscuit_bay = Party {
  place: "Biscuit Bay",
  invitation: "The U in GUISE feels like a guest at its own party. If only it knew a Q.",
  birthday: Birthday { host: :u, first_word: "GUISE", candles: 7 },
  town: Town.parse("""
     +S ===  .  === G>B ===  .  ===  -S ===  .
     |       |       |       |               |
     .  ===  .  ===  .  === E>D ===  .  ===  .
             |               |       |       |
    S>D ===  .       .  ===  .  ===  .  === D>T
     |       |       |               |       |
     .  ===  .      S>L ===  .  === B>G ===  #
     |       |       |       |       |       |
     @  ===  .  ===  .  === D>L ===  .  === G>Q
    """),
  hint_directions: "EENNENWWWNEEEEESSWSSEN",
  star_directions: "NNESSEENWNENWWWNEEEEESSWSSEN",
  most_breath: 8,
}

const whistle_stop = Party {
  place: "Whistle Stop",
  invitation: "In all this HUSTLE, nobody has ever stopped to listen to the T.",
  birthday: Birthday { host: :t, first_word: "HUSTLE", candles: 7 },
  town: Town.parse("""
     @  ===  .       .  === S>D ===  .  ===  #
     |       |       |       |       |       |
     +R ===  .  === R>S      .  === R>H ===  .
     |       |       |       |       |       |
     .  === H>B ===  .  ===  +D      .  ===  .
             |       |       |       |       |
     .  ===  .       .  ===  .  === H>B ===  .
     |       |               |       |       |
     -S ===  .  === B>R ===  .  ===  .  ===  -L
    """),
  hint_directions: "SESSSEENWNNNEESSSSENNNN",
  star_directions: "SEESWSWSEEENNNESSSENNNN",
  most_breath: 8,
}

const mute_lane = Party {
  place: "Mute Lane",
  invitation: "The E in CAKE does all the work, and the A gets the credit. It needs a coffee.",
  birthday: Birthday { host: :e, first_word: "CAKE", candles: 8 },
  town: Town.parse("""
     .  ===  .  === K>M === L>T === I>A ===  .  === M>L
     |       |               |       |       |       |
     .  === K>F ===  .  ===  .  ===  .  ===  .  ===  .
     |       |       |       |       |
    B>L ===  .  === A>I ===  .  === T>S ===  .  ===  .
     |               |       |                       |
     @  ===  .       .  === M>F ===  .  === L>F ===  .
     |       |       |       |       |       |       |
    C>B ===  .  ===  .  === S>C ===  .  ===  .  ===  #
    """),
  hint_directions: "SEENNWWNNEEEESSWSSEEE",
  star_directions: "SEENNWWNNEEEEEESWWSEESWWWSEEE",
  most_breath: 9,
}

const great_knocking = Party {
  place: "Great Knocking",
  invitation: "Years have passed, and they've mended the bunting. The K would like another word.",
  birthday: Birthday { host: :k, first_word: "KNIT", candles: 9 },
  town: Town.parse("""
     @  ===  .  === T>B ===  .  ===  .  ===  +S ===  #
     |       |       |       |       |       |       |
     .  ===  .  ===  .  ===  .  === T>W ===  .  ===  -N
     |               |       |               |       |
     .  === I>O ===  .  ===  -N ===  .  === B>W ===  .
             |               |       |       |       |
    W>E ===  .  === O>E ===  .  === S>N ===  .       .
     |       |               |       |               |
     .  ===  +D ===  .  === D>S ===  .  ===  .  === S>L
    """),
  hint_directions: "SSEENEENESSSWNWSWWWSEEEEEENNNN",
  star_directions: "ESWSEENNEEESSSWNWSWWWSEEEEEENNNN",
  most_breath: 11,
}

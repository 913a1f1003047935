// Surprise parties 1 to 40. tools/planner proposed the towns, and they were named by hand.
import ../parade { Birthday }
import ../party { Party }
import ../town { Town }

pub const small: List<Party> = [
  // Number 1
  Party {
    place: "Knotty End",
    invitation: "The K in KNOT has been tongue-tied for long enough.",
    birthday: Birthday { host: :k, first_word: "KNOT", candles: 4 },
    town: Town.parse("""
      O>I ===  .  ===  .  ===  .  ===  #
       |       |               |       |
       .       -N ===  .  ===  .  === E+S
       |       |               |       |
       @       .  ===  .  === E+L ===  .
       |       |                       |
      T>W ===  .  === O>E ===  .  === W>E
      """),
    hint_directions: "SEEEENWNWWNEEE",
    star_directions: "SEEEENNWSWWNNEEE",
    most_breath: 5,
  },
  // Number 2
  Party {
    place: "Combe Over",
    invitation: "The B in COMB has done its hair, and hopes that you'll notice.",
    birthday: Birthday { host: :b, first_word: "COMB", candles: 4 },
    town: Town.parse("""
       .  ===  .  === T>C ===  .  ===  #
       |       |       |       |       |
       @       .       .       -M ===  .
       |       |       |       |       |
      C>W      .  === B+S ===  .  === W>C
       |               |       |       |
       .  === W>T ===  .      T>W ===  .
      """),
    hint_directions: "SSEENNNESEN",
    star_directions: "SSEENESENNWNE",
    most_breath: 5,
  },
  // Number 3
  Party {
    place: "Wishbone Walk",
    invitation: "The E in BONE has one wish, and nobody has ever heard it.",
    birthday: Birthday { host: :e, first_word: "BONE", candles: 4 },
    town: Town.parse("""
       .  ===  -S ===  .  === H>T ===  .
       |       |       |               |
       .  ===  .  ===  -N ===  .  === O>H
               |               |       |
       .  === B>T ===  .  === T>H      #
       |       |       |       |       |
       @  ===  .  ===  S+ ===  .  ===  -O
      """),
    hint_directions: "NENEESWSEEN",
    star_directions: "NEESENNWWNEEESS",
    most_breath: 6,
  },
  // Number 4
  Party {
    place: "Wreckers' Cove",
    invitation: "The W in WRECK went down with the ship, and never said a word.",
    birthday: Birthday { host: :w, first_word: "WRECK", candles: 4 },
    town: Town.parse("""
       .  ===  .  ===  -S ===  .  ===  -R
       |                               |
       .      A>E ===  .  === A>C ===  #
       |       |       |       |       |
      C>A ===  .  ===  +S ===  .      R>H
       |               |       |       |
       @  ===  .  ===  .  === E>A ===  .
      """),
    hint_directions: "NEENESSENN",
    star_directions: "EEENWNWSWNNEEEES",
    most_breath: 5,
  },
  // Number 5
  Party {
    place: "Sighing Gate",
    invitation: "The G in SIGHT is seen, but not heard. Hugh is invited, so his name counts.",
    birthday: Birthday { host: :g, first_word: "SIGHT", candles: 4 },
    town: Town.parse("""
       .  === I>U ===  .  === H>E ===  #
       |       |       |               |
      S>H ===  .  === N>H ===  .       .
               |       |       |       |
       .  ===  -T ===  .  === S>N ===  .
       |                       |       |
       @  ===  .  === T>S ===  .  ===  -S
      """),
    hint_directions: "NEEENWWNEEE",
    star_directions: "EEEENWNWWNEEE",
    most_breath: 5,
  },
  // Number 6
  Party {
    place: "Baker's Knead",
    invitation: "The K in KNEAD has been left to rise for long enough.",
    birthday: Birthday { host: :k, first_word: "KNEAD", candles: 4 },
    town: Town.parse("""
       .  ===  +S      .  === L+S ===  .
       |       |       |       |       |
       -D      .  === S>L ===  .       #
       |       |       |       |       |
       .  === A>E      .  ===  .  ===  -N
       |       |                       |
       @  ===  .  ===  .  === D>L ===  .
      """),
    hint_directions: "ENWNNESEESEN",
    star_directions: "ENWNNESENESSEN",
    most_breath: 5,
  },
  // Number 7
  Party {
    place: "Lion's Lea",
    invitation: "The E in MANE has been practicing its roar in private.",
    birthday: Birthday { host: :e, first_word: "MANE", candles: 4 },
    town: Town.parse("""
       .  ===  .       .  === K>F ===  #
       |       |       |       |       |
       @  ===  .  === M>C ===  .  === E+S
       |       |       |               |
       .  === N>K      .  === K>G ===  .
       |               |       |       |
      M>W ===  .  === W>C ===  .  === C>P
      """),
    hint_directions: "ESWSEENEENN",
    star_directions: "ESWSEENESENNN",
    most_breath: 5,
  },
  // Number 8
  Party {
    place: "Builder's Yard",
    invitation: "The U in BUILD laid every brick, and wasn't asked to speak.",
    birthday: Birthday { host: :u, first_word: "BUILD", candles: 4 },
    town: Town.parse("""
       .  ===  .       .  === E>T ===  .
       |       |       |       |       |
       +S ===  .  === D>E ===  .  === G>Q
       |       |       |       |       |
       .      B>G      .  === G>B ===  #
       |       |       |       |       |
       @  ===  .  ===  -S      .  === B>Q
      """),
    hint_directions: "ENNENESSSEN",
    star_directions: "NNESSENNNESSSEN",
    most_breath: 6,
  },
  // Number 9
  Party {
    place: "Doorstep Down",
    invitation: "The B in JAMB has stood by the door at every party so far.",
    birthday: Birthday { host: :b, first_word: "JAMB", candles: 4 },
    town: Town.parse("""
       -C ===  .  === I>A ===  .  ===  -M
       |       |                       |
       .  ===  +S ===  .  ===  C+      #
       |       |       |       |       |
      J>L ===  .  === A>I ===  .  === S>O
       |       |       |       |       |
       @  ===  .  ===  .       .  ===  .
      """),
    hint_directions: "NEENWNEEES",
    star_directions: "NEEENWWWNEEEES",
    most_breath: 6,
  },
  // Number 10
  Party {
    place: "Inkwell",
    invitation: "The W in WROTE sent out all the invitations. Now for the speech.",
    birthday: Birthday { host: :w, first_word: "WROTE", candles: 4 },
    town: Town.parse("""
       .  ===  -R ===  .  ===  .  ===  #
       |       |                       |
       @       .       .  === I>E      .
       |       |       |       |       |
      O>I      .  ===  -S      .  === R>A
       |       |       |       |       |
       .  === E>S ===  .  === I+S ===  .
      """),
    hint_directions: "SSENESENENN",
    star_directions: "SSEEENNWSWNNEEE",
    most_breath: 5,
  },
  // Number 11
  Party {
    place: "Bough Bottom",
    invitation: "The G in BOUGH is ready to go out on a limb.",
    birthday: Birthday { host: :g, first_word: "BOUGH", candles: 4 },
    town: Town.parse("""
      B>F ===  .  ===  S+ ===  .  ===  .
       |       |       |       |       |
       .       -F ===  .      S>N ===  .
       |               |       |       |
       +T ===  .  ===  -B ===  .  === H>A
       |       |               |       |
       @  ===  .  ===  .  === B>N ===  #
      """),
    hint_directions: "NEENNESESS",
    star_directions: "NNNESENESESS",
    most_breath: 5,
  },
  // Number 12
  Party {
    place: "Tangle Green",
    invitation: "The K in KNOTS has butterflies, and a very short speech.",
    birthday: Birthday { host: :k, first_word: "KNOTS", candles: 4 },
    town: Town.parse("""
       @  ===  .  === T>W ===  .  ===  .
       |       |               |       |
       .  ===  -S ===  .  === W>B ===  #
       |       |       |               |
       .       .  === B>T ===  .       -N
       |       |       |       |       |
      T>B ===  .  ===  .  === O>I ===  .
      """),
    hint_directions: "SSSENNESESENN",
    star_directions: "EEESWWSEESENN",
    most_breath: 5,
  },
  // Number 13
  Party {
    place: "Honeycomb Hill",
    invitation: "The B in COMBS is the only bee that has never buzzed.",
    birthday: Birthday { host: :b, first_word: "COMBS", candles: 4 },
    town: Town.parse("""
       @  ===  .  ===  .  ===  .  ===  #
       |       |               |       |
      C>T ===  .  === C>W ===  .      B+O
       |       |       |       |       |
       .  === T>W ===  .  === W>T      .
       |               |       |       |
       .  ===  .  ===  -S ===  .  === T>C
      """),
    hint_directions: "ESEESWSEENNN",
    star_directions: "SESWSEENESENNN",
    most_breath: 5,
  },
  // Number 14
  Party {
    place: "Seaweed Steps",
    invitation: "The W in WRACK washed up here, and would like to make waves.",
    birthday: Birthday { host: :w, first_word: "WRACK", candles: 4 },
    town: Town.parse("""
       @  ===  .       .  ===  -S ===  .
       |       |       |       |       |
      A>E ===  .  === C>A      .  ===  .
       |       |       |       |
       .  === K+S ===  .       -R ===  #
       |       |       |               |
      A>C ===  .  === E>A ===  .  === R>H
      """),
    hint_directions: "SESENNESSE",
    star_directions: "SEESWWSEEEEN",
    most_breath: 5,
  },
  // Number 15
  Party {
    place: "Limelight",
    invitation: "The E in FAME is a star of the silent screen.",
    birthday: Birthday { host: :e, first_word: "FAME", candles: 4 },
    town: Town.parse("""
       @  ===  .  === S>H ===  .  === H>D
       |       |       |               |
      F>S      .  ===  .  === D>C ===  .
       |       |       |       |
       .  === A>O ===  .  ===  .  ===  +T
       |       |       |               |
      S>C ===  .  === S>D ===  .  ===  #
      """),
    hint_directions: "SSESENNESES",
    star_directions: "SSENNEEESWSES",
    most_breath: 5,
  },
  // Number 16
  Party {
    place: "Catwalk Corner",
    invitation: "The U in VOGUES has heard that silence is out of fashion.",
    birthday: Birthday { host: :u, first_word: "VOGUES", candles: 4 },
    town: Town.parse("""
       @  ===  .  === V>R ===  .  ===  .
       |       |       |       |       |
       .  ===  .  ===  .       B+ ===  #
                       |       |       |
       -B ===  .  ===  -S ===  .  === G>L
       |       |               |       |
       .  === R>V ===  .  === O>A ===  .
      """),
    hint_directions: "EESSWSEENEN",
    star_directions: "EEESSWWWSEEEENN",
    most_breath: 6,
  },
  // Number 17
  Party {
    place: "Mummy's Rest",
    invitation: "The B in TOMB has been as quiet as one, and is tired of it.",
    birthday: Birthday { host: :b, first_word: "TOMB", candles: 4 },
    town: Town.parse("""
       @  ===  .  ===  .  ===  +S ===  .
       |       |               |       |
       .  === T>W ===  .       .  ===  #
       |               |               |
      B+S ===  .  === T>C ===  .  === B+O
       |       |       |       |       |
       .  === W>T      .  ===  -S ===  .
      """),
    hint_directions: "ESWSSENEEEN",
    star_directions: "ESWSSENEESENN",
    most_breath: 5,
  },
  // Number 18
  Party {
    place: "Orchard Hush",
    invitation: "The G in BOUGHS envies the leaves, which at least get to rustle.",
    birthday: Birthday { host: :g, first_word: "BOUGHS", candles: 4 },
    town: Town.parse("""
      S>T ===  .      B>N ===  .  ===  #
       |       |       |       |       |
       @       .  ===  .      H>A ===  .
       |       |                       |
       -S ===  .  ===  -B ===  .      F>N
       |       |       |       |       |
       .  ===  +T ===  .  ===  F+ ===  .
      """),
    hint_directions: "NESSEESENNWNE",
    star_directions: "SESENESENNWNE",
    most_breath: 5,
  },
  // Number 19
  Party {
    place: "Quaver Cross",
    invitation: "The E in NOTE has been counting rests since the song began.",
    birthday: Birthday { host: :e, first_word: "NOTE", candles: 4 },
    town: Town.parse("""
       .  === H>T ===  .  === O>H ===  .
       |       |               |       |
       -L      .  ===  -S      .  ===  #
       |               |               |
       .  === S>L ===  .  === N>H      .
       |       |               |       |
       @  ===  .  === T>S ===  .  ===  +S
      """),
    hint_directions: "EEENWNWNEEES",
    star_directions: "EEENWWWNNEEEES",
    most_breath: 5,
  },
  // Number 20
  Party {
    place: "Rascal Row",
    invitation: "The U in ROGUE is up to something, and it won't be quiet.",
    birthday: Birthday { host: :u, first_word: "ROGUE", candles: 4 },
    town: Town.parse("""
       -S ===  .  === O>A ===  .  === G>L
       |               |               |
       .  === R>V ===  .  ===  -B ===  #
       |               |       |
       @  ===  .  ===  +S ===  .  ===  .
       |       |       |               |
       B+ ===  .       .  === E+S ===  .
      """),
    hint_directions: "EENWWNEEEES",
    star_directions: "SENEENWWWNEEEES",
    most_breath: 6,
  },
  // Number 21
  Party {
    place: "Cradle Croft",
    invitation: "The B in WOMB has been saving up its very first cry.",
    birthday: Birthday { host: :b, first_word: "WOMB", candles: 4 },
    town: Town.parse("""
      C>T ===  .  ===  +S ===  .  === T>C
       |               |               |
       .      T>W ===  .  ===  .  ===  .
       |       |       |       |       |
      W>C ===  .  ===  .  === S>O ===  #
       |       |       |               |
       @  ===  .  === W>C ===  .  ===  -M
      """),
    hint_directions: "NNNEEEESWSE",
    star_directions: "NNNEESWSESEEN",
    most_breath: 5,
  },
  // Number 22
  Party {
    place: "Bustle Market",
    invitation: "The T in BUSTLE has been trying to say \"excuse me\" for years.",
    birthday: Birthday { host: :t, first_word: "BUSTLE", candles: 4 },
    town: Town.parse("""
      E+D ===  .       .  ===  .  ===  #
       |       |       |       |       |
       @  ===  .  ===  -L ===  .  === R>B
       |       |               |       |
       .  ===  +S ===  .  === R>D ===  .
       |                       |       |
      B>R ===  .  === E+R ===  .  ===  -S
      """),
    hint_directions: "SSEEENENWWNEE",
    star_directions: "ESWSEEEENWNWNEE",
    most_breath: 5,
  },
  // Number 23
  Party {
    place: "Slipper Street",
    invitation: "The E in HOME always stays in. So the party has come to it.",
    birthday: Birthday { host: :e, first_word: "HOME", candles: 4 },
    town: Town.parse("""
      H>S ===  .  === S>C ===  .  === E+T
       |       |       |               |
       .  === D>S ===  .  === M>D      #
       |       |               |       |
       @       .  ===  .       .  ===  +O
       |       |       |       |       |
      H>D ===  .  ===  .      C>R ===  .
      """),
    hint_directions: "NNEESESSENN",
    star_directions: "SENNNESESSENN",
    most_breath: 5,
  },
  // Number 24
  Party {
    place: "Scaffold Side",
    invitation: "The U in BUILDS has been building up to this all year.",
    birthday: Birthday { host: :u, first_word: "BUILDS", candles: 4 },
    town: Town.parse("""
      D>E ===  .  ===  .  === E>T ===  .
       |                       |       |
       .  ===  -S ===  .       .  === G>Q
       |       |       |       |       |
       @  ===  .       .  === G>B ===  #
       |       |       |       |       |
      B>G ===  .      D>T ===  .  === B>Q
      """),
    hint_directions: "SENNWNEEEESS",
    star_directions: "SENNWNEEESSSEN",
    most_breath: 5,
  },
  // Number 25
  Party {
    place: "Pyramid Place",
    invitation: "The B in TOMBS has kept its voice under wraps for ages.",
    birthday: Birthday { host: :b, first_word: "TOMBS", candles: 4 },
    town: Town.parse("""
       @  ===  .      B+O ===  .  ===  #
       |       |       |       |       |
       .  ===  -S ===  .  === W>C      .
       |       |       |       |       |
      T>C ===  .       .       .  ===  -M
       |       |       |       |       |
       .  === C>W ===  .  === B+S ===  .
      """),
    hint_directions: "SSSENNEESENN",
    star_directions: "ESSWSEEENNWNEE",
    most_breath: 5,
  },
  // Number 26
  Party {
    place: "Floury Bank",
    invitation: "The K in KNEADS has something to prove, besides the bread.",
    birthday: Birthday { host: :k, first_word: "KNEADS", candles: 5 },
    town: Town.parse("""
       .  ===  -N ===  .  ===  .  ===  #
       |       |                       |
      L+S ===  .  === S>L ===  .  ===  +S
       |       |       |       |       |
       @       .  ===  .      D>S ===  .
       |                       |       |
       -S ===  .  === A>E ===  .  ===  -D
      """),
    hint_directions: "SEEENNWWWNEEEE",
    star_directions: "SEEEENNWWWWNEEEE",
    most_breath: 6,
  },
  // Number 27
  Party {
    place: "Overdue",
    invitation: "The E in DUE works in the library. Today is its day off.",
    birthday: Birthday { host: :e, first_word: "DUE", candles: 5 },
    town: Town.parse("""
       @  ===  .  === E+T ===  .  ===  #
       |                       |       |
      U>Y ===  .       .  ===  .       +S
               |       |               |
       .  === Y>I ===  .  === I>A ===  .
       |       |       |       |       |
      I+C ===  .  === D>R      .  === R>F
      """),
    hint_directions: "SESWSEENEENN",
    star_directions: "SESWSEENESENNN",
    most_breath: 6,
  },
  // Number 28
  Party {
    place: "Doughnut Ring",
    invitation: "The G in DOUGH has a sweet tooth, and has never asked for seconds.",
    birthday: Birthday { host: :g, first_word: "DOUGH", candles: 5 },
    town: Town.parse("""
       -B ===  .  ===  S+ ===  .  === S>F
       |       |               |       |
       .  ===  +T ===  .  === B>S      .
               |       |       |       |
      D>B ===  .  === B>N      .  === F>N
       |       |       |       |       |
       @  ===  .  ===  .  === H>A ===  #
      """),
    hint_directions: "NENEENESSWSE",
    star_directions: "NENWNEEEESSWSE",
    most_breath: 6,
  },
  // Number 29
  Party {
    place: "Postscript",
    invitation: "The W in WROTE has just one more thing to add, and out loud.",
    birthday: Birthday { host: :w, first_word: "WROTE", candles: 5 },
    town: Town.parse("""
       .  === I>E ===  .  ===  -R ===  #
       |       |               |       |
      I+S ===  .  ===  -S ===  .  === R>A
       |               |       |
       @  ===  .       .  ===  -E ===  .
       |       |               |       |
      O>I ===  .  ===  +R ===  .  === R>S
      """),
    hint_directions: "SEEEENWWNENE",
    star_directions: "SEEEENWNWWWNEEEE",
    most_breath: 7,
  },
  // Number 30
  Party {
    place: "Knobbly Knees",
    invitation: "The K in KNEES is nervous. That knocking is all it can manage.",
    birthday: Birthday { host: :k, first_word: "KNEES", candles: 5 },
    town: Town.parse("""
       @  ===  .  ===  -S ===  .  ===  +D
       |               |               |
       .  ===  +S      .  === E>W ===  .
       |       |               |       |
      W>T ===  .  === E>O ===  .  === D>L
       |       |               |       |
       .  === O>I ===  .  ===  -N ===  #
      """),
    hint_directions: "EESESWWWSEEEE",
    star_directions: "EESESWWNWSSEEEE",
    most_breath: 6,
  },
  // Number 31
  Party {
    place: "Citrus Circus",
    invitation: "The E in LIME is full of zest, though you'd never know it.",
    birthday: Birthday { host: :e, first_word: "LIME", candles: 5 },
    town: Town.parse("""
       .  === I>A ===  .  === L>M ===  .
       |       |       |               |
      M>N ===  .      L>C ===  .  === M>P
       |               |       |       |
       @  ===  .  ===  .  === N>G      #
       |       |       |       |       |
      N>F === P>C ===  .  ===  .  === E+S
      """),
    hint_directions: "NNEEEESWSSEN",
    star_directions: "NNEEEESWSWWSEEEN",
    most_breath: 6,
  },
  // Number 32
  Party {
    place: "Dry Throat",
    invitation: "The G in DROUGHT has had a long dry spell between words.",
    birthday: Birthday { host: :g, first_word: "DROUGHT", candles: 5 },
    town: Town.parse("""
       .  === W>B ===  .  === B>S ===  #
       |       |       |       |       |
      D>W      .       -R      .  === H>A
       |       |       |       |       |
       @       .  ===  .      S>N ===  .
       |       |       |               |
      D>B ===  .  ===  -B ===  .  ===  S+
      """),
    hint_directions: "NNESSENNESSENN",
    star_directions: "NNEESSSEENWNEN",
    most_breath: 6,
  },
  // Number 33
  Party {
    place: "Masquerade",
    invitation: "The U in GUISES has come as a letter that makes a noise.",
    birthday: Birthday { host: :u, first_word: "GUISES", candles: 5 },
    town: Town.parse("""
       .  === E>T ===  .  === G>B ===  .
       |       |       |       |       |
      S>L ===  .  === E>D      .      B>Q
       |       |       |       |       |
       .  ===  -S      .  === D>T ===  #
       |       |       |               |
       @  ===  .      B>G ===  .  === G>Q
      """),
    hint_directions: "ENWNEESENNESS",
    star_directions: "ENWNEENESSWSEEN",
    most_breath: 6,
  },
  // Number 34
  Party {
    place: "Cufflink Close",
    invitation: "The W in WRIST has checked its watch, and it's time to speak.",
    birthday: Birthday { host: :w, first_word: "WRIST", candles: 5 },
    town: Town.parse("""
      E>S ===  .  === E+R ===  .  === R+S
       |       |                       |
       .  === T+E ===  .  ===  -R ===  .
       |               |       |       |
       -S ===  .  ===  -E ===  .  === R>H
       |                       |       |
       @  ===  .  ===  .  === R>A ===  #
      """),
    hint_directions: "NNENEEESWSES",
    star_directions: "NNENEEESWWSESE",
    most_breath: 6,
  },
  // Number 35
  Party {
    place: "Icing Sugar",
    invitation: "The E in CAKE is at every birthday, and never gets to sing.",
    birthday: Birthday { host: :e, first_word: "CAKE", candles: 5 },
    town: Town.parse("""
       @  ===  .  === K>V ===  .  ===  +S
       |       |               |       |
       .  === V>D ===  .  === C>W ===  .
       |       |       |       |       |
      W>M      .  ===  -S ===  .  === V>F
       |                               |
       .  === M>F ===  .  ===  +D ===  #
      """),
    hint_directions: "EEESWWWSSEEEE",
    star_directions: "EEEESWSWNWWSSEEEE",
    most_breath: 7,
  },
  // Number 36
  Party {
    place: "Knowall Nook",
    invitation: "The K in KNOW has had its hand up since the lesson began.",
    birthday: Birthday { host: :k, first_word: "KNOW", candles: 5 },
    town: Town.parse("""
      W>E ===  .  ===  +L      .  ===  #
       |       |       |       |       |
       .      E+D ===  .  ===  .  ===  -N
       |       |       |               |
      O>E      .       .  === L>S      .
       |       |       |       |       |
       @  ===  .  === D>L ===  .  === E+L
      """),
    hint_directions: "NNNEESSESENNN",
    star_directions: "NNNESSSENESENNN",
    most_breath: 6,
  },
  // Number 37
  Party {
    place: "Bleating Fold",
    invitation: "The B in LAMBS is the only one in the field that can't say baa.",
    birthday: Birthday { host: :b, first_word: "LAMBS", candles: 5 },
    town: Town.parse("""
      J>L ===  .  === A>I ===  .  ===  -C
       |               |       |       |
       .  ===  -S      .       +S      .
       |       |       |       |       |
      L>J ===  .       C+ ===  .  === S>O
       |       |                       |
       @  ===  .  ===  .  ===  -M ===  #
      """),
    hint_directions: "NENWNEEESSES",
    star_directions: "NENWNEESSENNESSS",
    most_breath: 7,
  },
  // Number 38
  Party {
    place: "Whisper Wood",
    invitation: "The G in SLIGHT feels a little slighted. Hugh is invited, so his name counts.",
    birthday: Birthday { host: :g, first_word: "SLIGHT", candles: 5 },
    town: Town.parse("""
      H>N ===  .  ===  -S ===  .  === I>U
       |       |       |       |       |
       .  === T>S      .  === S>H      .
               |       |       |       |
       -L ===  .      N>H ===  .      H>S
       |       |               |       |
       @  ===  .  ===  .  ===  -T ===  #
      """),
    hint_directions: "NENNESENESSS",
    star_directions: "NENWNEESSENNESSS",
    most_breath: 7,
  },
  // Number 39
  Party {
    place: "Paddling Ford",
    invitation: "The E in WADE is done with paddling, and wants to make a splash.",
    birthday: Birthday { host: :e, first_word: "WADE", candles: 5 },
    town: Town.parse("""
      D>K ===  .  === W>M ===  .  === K>D
       |       |       |       |       |
       @  ===  .  ===  .      M>F ===  .
       |       |       |       |       |
      F>R ===  .  === D>C ===  .       +S
       |       |                       |
       .  === E+S ===  .  ===  .  ===  #
      """),
    hint_directions: "NEEEESWSWWSEEE",
    star_directions: "NEEEESWSWWWSEEEE",
    most_breath: 6,
  },
  // Number 40
  Party {
    place: "Leafy Hollow",
    invitation: "The T in RUSTLE does none of the rustling, and would like a turn.",
    birthday: Birthday { host: :t, first_word: "RUSTLE", candles: 5 },
    town: Town.parse("""
       @  ===  .       -S ===  .  === E+D
       |       |       |               |
       .      E+R      .      B>H ===  .
       |       |       |       |       |
       +S ===  .  === R>B      .       -L
       |       |       |       |       |
       .  ===  -R ===  .  === S>R ===  #
      """),
    hint_directions: "SSEENNEESWSSE",
    star_directions: "ESSWSEENNNEESWSSE",
    most_breath: 7,
  },
]

// Surprise parties 81 to 120. tools/planner proposed the towns, and they were named by hand.
import ../parade { Birthday }
import ../party { Party }
import ../town { Town }

pub const grand: List<Party> = [
  // Number 81
  Party {
    place: "Much Rustling",
    invitation: "The T in RUSTLE unwraps its presents without a sound. Not today.",
    birthday: Birthday { host: :t, first_word: "RUSTLE", candles: 8 },
    town: Town.parse("""
       .  ===  .  ===  .  ===  .  === S>R ===  .  ===  #
       |                       |       |       |       |
       @  ===  .  ===  .      E+D ===  .  ===  -S      .
       |       |       |       |               |       |
      E+R ===  .  ===  .       .  === B>H ===  .  ===  .
       |       |       |       |       |       |       |
       .  === R>S ===  .       +S ===  .  ===  .  ===  .
       |       |       |                               |
       -R ===  .  === S>D ===  .  === R>B ===  .  ===  -D
      """),
    hint_directions: "SESESEEEENWWWNEENWNEE",
    star_directions: "SESESEEEENWWWNEENWWNEEE",
    most_breath: 9,
  },
  // Number 82
  Party {
    place: "Great Gateau",
    invitation: "The E in CAKES was told not to talk with its mouth full.",
    birthday: Birthday { host: :e, first_word: "CAKES", candles: 8 },
    town: Town.parse("""
       @  ===  .  ===  .  ===  .  ===  .  ===  .  ===  #
       |       |       |                       |       |
      C>L ===  .  === K>F ===  .  ===  .      E+N === D>L
       |       |       |       |       |       |       |
       .  ===  -S      .  ===  .  ===  .  ===  .  ===  .
       |                       |       |       |       |
      K>C ===  .  === A>I ===  .      D>M ===  .  === M>D
       |       |       |       |       |       |       |
       .  === L>R      .  === R>D ===  .  === C>N ===  .
      """),
    hint_directions: "SESWSSENEESEENNENWNE",
    star_directions: "SESWSSENEESENESENNNWNE",
    most_breath: 10,
  },
  // Number 83
  Party {
    place: "Little Known",
    invitation: "The K in KNOWN is famous for saying nothing at all.",
    birthday: Birthday { host: :k, first_word: "KNOWN", candles: 8 },
    town: Town.parse("""
       .  === N>S ===  .  === W>B ===  .  ===  .  ===  .
       |       |       |       |               |       |
       @  ===  .       .  ===  .  ===  .  ===  .  === O>I
       |       |       |       |       |               |
       .       .  ===  .  ===  -S      .  ===  -N ===  #
       |       |               |       |       |
      T>W ===  .  === B>T ===  .  === W>T ===  .  === D>L
       |       |       |                       |       |
       .  === O>E ===  .  === W>E ===  .  ===  +D ===  .
      """),
    hint_directions: "NEESEESSWNWWSWSEEEEEENWNE",
    star_directions: "NEEESSSWWWSEEEEEENWNE",
    most_breath: 9,
  },
  // Number 84
  Party {
    place: "Moonlit Magna",
    invitation: "The G in NIGHT plans to wake the town. Hugh is invited, so his name counts.",
    birthday: Birthday { host: :g, first_word: "NIGHT", candles: 8 },
    town: Town.parse("""
       .  === T+S      .  === N>F ===  .  ===  .  ===  #
       |       |       |       |               |       |
      N>R ===  .  === R>N ===  .  ===  .       .       -H
       |       |       |       |       |       |       |
       @  ===  .  ===  .  === F>S ===  .      I>U ===  .
       |       |       |       |       |       |
       .  ===  .  ===  .  ===  .  ===  -S      .  === S>H
       |       |       |       |       |               |
      N>S ===  .  ===  .       .  ===  .  ===  -T ===  .
      """),
    hint_directions: "NNESESWSWSEENEESEENWNENN",
    star_directions: "NNESENESSESSEENWNENN",
    most_breath: 9,
  },
  // Number 85
  Party {
    place: "Atlas Abbey",
    invitation: "The U in GUIDE would like you all to gather round, please.",
    birthday: Birthday { host: :u, first_word: "GUIDE", candles: 8 },
    town: Town.parse("""
       @  ===  .  === D>S ===  .  ===  .       .  ===  .
       |       |       |       |       |       |       |
       +D ===  .       .  === D>S      .  === B>Q ===  #
       |               |       |       |       |       |
       .       .  ===  -S      .  ===  .  ===  .      G>Q
       |       |       |       |       |       |       |
       .  === S>L ===  .  === G>B ===  .  === D>T ===  .
       |               |       |       |       |       |
       .  ===  .  === E>D ===  .  ===  .  ===  .  === B>G
      """),
    hint_directions: "SENEESWSWSESENEENNE",
    star_directions: "SENEESWSWSESENEESENNN",
    most_breath: 9,
  },
  // Number 86
  Party {
    place: "Breakers Beach",
    invitation: "The E in WAVE has only ever waved. It would like to say hello.",
    birthday: Birthday { host: :e, first_word: "WAVE", candles: 8 },
    town: Town.parse("""
       @  ===  .  ===  .  === K>F ===  .  ===  .  === E+S
       |       |       |       |       |               |
       +S      .  === P>G ===  .  ===  .  ===  .  ===  #
       |       |       |       |       |       |
       .      G>K ===  .  === V>P ===  .  ===  .  === V>F
       |                               |       |       |
      S>D ===  .  ===  -D      .  === G>C      .       .
       |       |       |       |       |       |       |
       .  === W>S ===  .  === S>G      .  ===  .  ===  .
      """),
    hint_directions: "SSSSENESENENWWNEENEES",
    star_directions: "SSSSENESENENWNWSWNNEEESEE",
    most_breath: 9,
  },
  // Number 87
  Party {
    place: "Wrangle Ridge",
    invitation: "The W in WREST has been struggling to get a word out.",
    birthday: Birthday { host: :w, first_word: "WREST", candles: 8 },
    town: Town.parse("""
       .  ===  .  ===  +E ===  .  ===  +D ===  .  === D>S
       |       |       |       |       |       |       |
      I+S      .       .  === T+H ===  .       .  ===  .
       |       |       |       |       |               |
       @  ===  .       -S ===  .  ===  .  ===  .  ===  -H
       |       |       |               |       |       |
       .  ===  +S ===  .  === E>I ===  .       -E      #
       |       |       |       |       |       |       |
       .  ===  .  ===  .  ===  .  ===  -S ===  .  === R>A
      """),
    hint_directions: "SSEEENWNNNESENEESSWSSEN",
    star_directions: "ESEESENNWWNNESENEESSWSSEN",
    most_breath: 10,
  },
  // Number 88
  Party {
    place: "Wingbeat Way",
    invitation: "The G in FLIGHT is cleared for takeoff. Hugh is invited, so his name counts.",
    birthday: Birthday { host: :g, first_word: "FLIGHT", candles: 8 },
    town: Town.parse("""
       .  === F>L ===  .  ===  .  ===  .       .  ===  -T
       |               |               |       |       |
       .  ===  .  ===  .  === E>L ===  .  ===  -L      .
       |       |       |       |       |       |       |
       -L ===  .  === F>E ===  .  ===  S+ ===  .      S>H
       |       |       |       |       |               |
       .      F>R ===  .  === R>E ===  .  === I>U ===  .
       |       |       |       |       |               |
       @  ===  .  ===  .  ===  .  === H>E ===  .  ===  #
      """),
    hint_directions: "NNEENEESENNESSSWWSEE",
    star_directions: "NNESEENNESENNESSSWWSEE",
    most_breath: 9,
  },
  // Number 89
  Party {
    place: "Sticky End",
    invitation: "The E in TAPE played itself back, and heard nothing.",
    birthday: Birthday { host: :e, first_word: "TAPE", candles: 8 },
    town: Town.parse("""
       @  ===  .  === T>C ===  .  ===  .  === G>F ===  .
       |       |               |                       |
       .  === P>L ===  .  ===  .  ===  .       .  ===  .
       |       |               |       |       |       |
      T>S ===  .  ===  .  ===  .  === P>G ===  .  ===  .
               |       |               |       |       |
       .  === L>F      .  === M>N ===  .      G>K ===  #
       |       |       |       |       |       |       |
      F>M ===  .  === S>C ===  .  === N>P ===  .  === K>F
      """),
    hint_directions: "ESWSESWSEENESENNNWNEEESSS",
    star_directions: "ESWSESWSEENESENNESSEN",
    most_breath: 9,
  },
  // Number 90
  Party {
    place: "Knee Deep",
    invitation: "The K in KNEED never even got to say ouch.",
    birthday: Birthday { host: :k, first_word: "KNEED", candles: 8 },
    town: Town.parse("""
       @  ===  .  ===  -L ===  .  ===  -N ===  .  ===  #
       |       |       |       |       |       |       |
      D>L ===  .  ===  .  === E>W ===  .  ===  .  ===  -S
                       |                       |       |
       .  ===  .  === E>O ===  .       .  === O>I ===  .
       |       |               |       |       |
      W+N      .  ===  .  ===  .  === B>T ===  .  ===  .
       |       |       |       |               |       |
       .  === N>S ===  .  === W>B ===  .  ===  .  ===  +S
      """),
    hint_directions: "SENEESWSESSEEENWWNENWNEE",
    star_directions: "SENEESWSWWSSEEENENEENWWNEE",
    most_breath: 10,
  },
  // Number 91
  Party {
    place: "Quill Quay",
    invitation: "The W in WRITES has a thousand pen pals, and has never phoned one.",
    birthday: Birthday { host: :w, first_word: "WRITES", candles: 8 },
    town: Town.parse("""
       .  ===  -D ===  .  ===  -H ===  .       .  ===  .
       |       |       |       |       |       |       |
       .  ===  .      E>S ===  .  ===  .  ===  .      R>H
       |       |       |       |       |       |       |
       .      S>D      .  ===  -S      .  ===  .       #
       |       |       |       |       |               |
      T+H ===  .  === I+S ===  .  === I>E ===  .       -R
       |       |       |       |       |       |       |
       @  ===  .  ===  .  ===  +S ===  .       -S ===  .
      """),
    hint_directions: "NENNNEESWSSEEESENN",
    star_directions: "NENNNEESWSESWSEENESENN",
    most_breath: 10,
  },
  // Number 92
  Party {
    place: "Rush Hour",
    invitation: "The T in HUSTLE would like everyone to stop for T.",
    birthday: Birthday { host: :t, first_word: "HUSTLE", candles: 8 },
    town: Town.parse("""
       @  ===  .  === E+D ===  .  ===  .  ===  .  ===  #
       |               |               |       |       |
       .  === D>S ===  .      R>D ===  .  ===  .  ===  -L
       |               |       |       |               |
      E+R      .  === H>R ===  .      B>R ===  .  ===  .
       |       |       |               |       |       |
       .  ===  -S      .  === R+S ===  .      S>D ===  .
       |       |       |       |       |       |       |
       .  ===  .       .  ===  .  ===  -R ===  .  === R>B
      """),
    hint_directions: "EESWWSSENESEESENNENN",
    star_directions: "EESWWSSENESEESEENWNWNEEN",
    most_breath: 10,
  },
  // Number 93
  Party {
    place: "High Mighty",
    invitation: "The G in MIGHT just might, this year. Hugh is invited, so his name counts.",
    birthday: Birthday { host: :g, first_word: "MIGHT", candles: 8 },
    town: Town.parse("""
       @  ===  .  === E>S      .  === H>S      .  ===  .
       |       |       |       |       |       |       |
       .  === F>E ===  .  ===  .       .  === H>E ===  #
       |       |       |       |       |       |       |
      M>F ===  .  === T>S ===  .      I>U ===  .       .
               |       |       |               |       |
       .  ===  .  ===  .  === H>N ===  .  === S>H ===  .
       |               |       |       |       |       |
      F>S ===  .  ===  .  ===  .  ===  -S ===  .  === N>H
      """),
    hint_directions: "SSESWSEENNESESEENWNWNEE",
    star_directions: "SSENNESSESESEENWNWNEE",
    most_breath: 9,
  },
  // Number 94
  Party {
    place: "Cape Hush",
    invitation: "The E in CAPE is a hero whose only power is keeping quiet.",
    birthday: Birthday { host: :e, first_word: "CAPE", candles: 8 },
    town: Town.parse("""
       @  ===  .      S>G ===  .       .  ===  .  === G>C
       |       |       |       |       |       |       |
       .  === P>V ===  .      V>M ===  .  === G>S ===  .
       |               |       |       |       |       |
       .  ===  .       .  ===  .  === M>F ===  .  ===  .
       |       |               |       |       |
       .  ===  +S      .  === W>S ===  .  === S>C ===  #
       |               |       |       |       |       |
      C>W ===  .  ===  -S ===  .       .  ===  .  ===  .
      """),
    hint_directions: "ESWSESWSEENENWNNESENEESSWWSSEEN",
    star_directions: "ESWSESWSEENENWNNESEESWSEE",
    most_breath: 9,
  },
  // Number 95
  Party {
    place: "Cardigan Castle",
    invitation: "The K in KNIT is tired of hearing the needles do the talking.",
    birthday: Birthday { host: :k, first_word: "KNIT", candles: 8 },
    town: Town.parse("""
       @  ===  .  ===  .  === O>E ===  .  ===  .  ===  #
       |       |       |       |       |               |
      T+S ===  .       -S ===  .  ===  -N ===  .  === L+S
       |       |       |       |       |               |
       .       .       .      W>E ===  .       .  ===  .
       |       |       |       |       |       |       |
      I>O ===  .  === T>W ===  .  === E+L ===  .  === S>L
       |               |       |       |       |       |
       .  ===  .  ===  .  === E+D ===  .  === D>S ===  .
      """),
    hint_directions: "SSSEENNNESSESENENWWNEE",
    star_directions: "SSSEENNNESSSSEENENNWWNEE",
    most_breath: 10,
  },
  // Number 96
  Party {
    place: "Order in Court",
    invitation: "The W in WRIT would like to raise an objection.",
    birthday: Birthday { host: :w, first_word: "WRIT", candles: 8 },
    town: Town.parse("""
       .  ===  .       .  ===  +D      .  === R>A ===  #
       |       |       |       |       |       |       |
       +E ===  .  === T+H ===  .      E>I ===  .  ===  .
       |       |               |       |               |
       @  ===  .  ===  .  === D>S ===  .  ===  .  ===  -S
               |       |       |       |       |       |
       +S ===  .  ===  -H ===  .  === I+S ===  .  ===  .
       |       |               |       |       |       |
       .  ===  .  ===  .  ===  -E ===  .       .  === I>E
      """),
    hint_directions: "NEENESSWSESENNEENWNE",
    star_directions: "NEENESSWSESENESENNNWWNEE",
    most_breath: 10,
  },
  // Number 97
  Party {
    place: "Busy Bridge",
    invitation: "The T in BUSTLES is stuck in the middle of the crowd again.",
    birthday: Birthday { host: :t, first_word: "BUSTLES", candles: 8 },
    town: Town.parse("""
       @  ===  .  ===  -D ===  .  === R>B      .  === B>H
       |       |       |       |       |       |       |
      B>R      .  ===  .  === H>R      .  ===  .       .
       |       |       |       |       |               |
       .      R>H ===  .  ===  .  === E+D ===  .  ===  .
       |       |       |       |       |       |       |
      E+R ===  .  === R>D ===  .  ===  .  ===  -L ===  .
       |       |       |       |       |       |       |
       .  ===  -S      .  ===  .      S>R ===  .  ===  #
      """),
    hint_directions: "SSSSENENNNEESENESSWWSSEE",
    star_directions: "SSSSENENWNNESENESSESES",
    most_breath: 9,
  },
  // Number 98
  Party {
    place: "Lost Property",
    invitation: "The U in GUIDED has come to ask if anyone handed in a voice.",
    birthday: Birthday { host: :u, first_word: "GUIDED", candles: 8 },
    town: Town.parse("""
       .  === D>S ===  .  === E>D ===  .  ===  .  ===  .
       |       |       |       |               |       |
       -S ===  .  === S>L ===  .  ===  .      B>G ===  .
       |       |       |       |       |       |       |
       .  === D+S ===  .  ===  .      D>T ===  .      G>Q
       |       |       |               |       |       |
      D>S      .  ===  .       .  ===  .      B>Q ===  #
       |       |       |       |       |               |
       @  ===  .  === G>B ===  .  ===  -S ===  .  ===  .
      """),
    hint_directions: "NNNNESENESSWSSENENENESS",
    star_directions: "NNNNESENESSWWSESEENNENESS",
    most_breath: 10,
  },
  // Number 99
  Party {
    place: "Simile Sands",
    invitation: "The E in LIKE has been as quiet as a mouse. Next, the lion.",
    birthday: Birthday { host: :e, first_word: "LIKE", candles: 8 },
    town: Town.parse("""
       @  ===  .  ===  .  ===  .  ===  -D ===  .  === L>C
       |       |       |       |       |       |       |
       .      I>A ===  .  ===  -S ===  .  === B>T ===  #
       |       |               |       |       |       |
       .  ===  .      I>A ===  .  === S>D      .  === K>F
               |       |                       |       |
       .  ===  +S      .  ===  .       .  === T>C ===  .
       |       |       |       |       |       |       |
      A>I ===  .  === L>B ===  .       .  ===  .  ===  .
      """),
    hint_directions: "ESSSWSEENNENEESSENN",
    star_directions: "ESSSWSEENNEENNESSSENN",
    most_breath: 9,
  },
  // Number 100
  Party {
    place: "Wig and Gown",
    invitation: "The W in WRITS has served its sentence, and wants to say one.",
    birthday: Birthday { host: :w, first_word: "WRITS", candles: 8 },
    town: Town.parse("""
      E>I ===  .  ===  -S ===  .       .  ===  .  ===  #
       |       |       |       |       |       |       |
       .  ===  -S ===  .  === R>A ===  .  === R>H ===  .
       |       |       |       |               |       |
       @  ===  .  === T+E ===  .  === R>S ===  .  ===  .
       |       |       |       |               |       |
      I+S      .       .  === E+R ===  .  ===  -R      .
       |       |       |       |       |       |       |
       .  === I>E      .  ===  .  === R+S      .  ===  .
      """),
    hint_directions: "SSENNNWNEESSSENEENNE",
    star_directions: "SSENNNWNEESSESSENENNNE",
    most_breath: 9,
  },
  // Number 101
  Party {
    place: "Mitten Manor",
    invitation: "The K in KNITS has been muffled up for one winter too many.",
    birthday: Birthday { host: :k, first_word: "KNITS", candles: 8 },
    town: Town.parse("""
       @  ===  .  === I>O ===  .  ===  .  === W>B ===  .
       |                       |       |       |       |
       .  === W>E ===  .  ===  .  === T>W ===  .       .
       |       |       |                       |       |
       +D      .  ===  .  === O>E ===  .  ===  -S ===  .
       |       |       |       |       |       |
       .      E+S ===  .  ===  .  === B>W ===  .  ===  .
       |                       |       |               |
      D>S ===  .  ===  .  === S>L ===  .  ===  -N ===  #
      """),
    hint_directions: "EEEESESWWWNWWSSSEEEEEE",
    star_directions: "EEESENESSSWNWWNWWSSSEEEEEE",
    most_breath: 10,
  },
  // Number 102
  Party {
    place: "Goosebump Glen",
    invitation: "The G in FRIGHT is dying to say boo. Hugh is invited, so his name counts.",
    birthday: Birthday { host: :g, first_word: "FRIGHT", candles: 8 },
    town: Town.parse("""
       @  ===  .  ===  .  === S>H ===  .  === I>U ===  .
       |       |       |       |       |       |       |
      R>L ===  .       -F ===  .  ===  -S      .  === H>S
       |       |       |       |       |       |       |
       .  === L>E ===  .  ===  -T ===  .       .  ===  #
       |               |       |                       |
      E>R ===  .  === R>S ===  .       .  ===  .  === L>S
       |       |       |       |       |               |
       .  ===  .       .  ===  +S ===  .  ===  .  ===  .
      """),
    hint_directions: "SENESSWWSEEENNNEEESS",
    star_directions: "SENESSWWSEESENNENWNEEESS",
    most_breath: 10,
  },
  // Number 103
  Party {
    place: "Ever After",
    invitation: "The E in TALE is always at The End, when everyone's asleep.",
    birthday: Birthday { host: :e, first_word: "TALE", candles: 8 },
    town: Town.parse("""
       .  === T>F      .  ===  .  === E+O ===  .  ===  .
       |       |       |       |       |               |
      L>M      .       .  === G>C ===  .  ===  .  ===  #
       |       |       |       |       |       |       |
       @  ===  .      V>M ===  .  === S>C      .  ===  .
       |       |       |       |       |       |       |
       .  === F>S ===  .  === C>G      .  === F>V ===  .
       |       |       |               |       |       |
       .  ===  .  === M>L ===  .  === L>F ===  .  === T>S
      """),
    hint_directions: "NNESSSESEEENWNWWNNEEEES",
    star_directions: "NNESSSSEEEENWNWSWNNENEEES",
    most_breath: 10,
  },
  // Number 104
  Party {
    place: "Secret Knowle",
    invitation: "The K in KNOWS can keep a secret, but not for much longer.",
    birthday: Birthday { host: :k, first_word: "KNOWS", candles: 9 },
    town: Town.parse("""
       .  === W>T ===  .  ===  .  ===  -N ===  .  ===  #
       |       |                       |               |
      I>O ===  .  === T>B ===  .  ===  .  === E+L ===  .
       |       |       |       |                       |
       .  ===  -S ===  .  ===  .  === B>W ===  .       +S
       |       |       |               |       |       |
       @  ===  .  ===  .  === O>I ===  .  === W>E ===  .
       |               |       |       |       |       |
      W>B ===  .  === B>T ===  .  === O>E ===  .  ===  .
      """),
    hint_directions: "SEENNWNEESESSENENNWWNEE",
    star_directions: "SEEENWNWWNEEESESSENENNWWNEE",
    most_breath: 11,
  },
  // Number 105
  Party {
    place: "Wormcast Warren",
    invitation: "The W in WRITHES is a worm that's about to turn.",
    birthday: Birthday { host: :w, first_word: "WRITHES", candles: 9 },
    town: Town.parse("""
       @  ===  .  ===  .  === S>D ===  .  ===  -D ===  .
       |       |       |       |               |       |
       .  ===  .  ===  -S ===  .  ===  -E      .  ===  .
               |               |       |       |
       .  === I+S ===  .  ===  .  ===  .  ===  -H ===  .
       |       |                       |       |       |
      T+S ===  .      R>H ===  .  === R>S ===  .  ===  +R
       |       |       |                       |       |
       .  === I>E ===  .  ===  -S ===  .  ===  -R ===  #
      """),
    hint_directions: "EEEEESSESWWNNWSWWSSEEEEE",
    star_directions: "EEEEESSESWWNNWWWSSWSEEEEEE",
    most_breath: 11,
  },
  // Number 106
  Party {
    place: "Paper Dart",
    invitation: "The G in FLIGHT has an announcement. Hugh is invited, so his name counts.",
    birthday: Birthday { host: :g, first_word: "FLIGHT", candles: 9 },
    town: Town.parse("""
       .  ===  .  === R>S ===  .  === T>S ===  .  ===  .
       |               |               |       |       |
       @  ===  .       .      H>N ===  .  ===  .  === I>U
       |       |       |       |       |       |       |
       .  ===  -F ===  .       .  ===  .  === S>H ===  .
       |       |       |       |       |       |       |
      L>R ===  .      E>R ===  .  === N>H      .  === H>E
       |       |       |       |       |       |       |
       .  === L>E ===  .       -S ===  .  ===  .  ===  #
      """),
    hint_directions: "SSENENNEESWSSSENNENESSS",
    star_directions: "ESSSENNNNEESWSSSENNENESSS",
    most_breath: 10,
  },
  // Number 107
  Party {
    place: "Creaking Gate",
    invitation: "The E in GATE has been oiled so well that it can't even creak.",
    birthday: Birthday { host: :e, first_word: "GATE", candles: 9 },
    town: Town.parse("""
       @  ===  .  === T>M ===  .  === G>N ===  .  ===  .
       |       |       |       |       |               |
       .  === M>L ===  .  ===  .  ===  .  === N>S ===  .
               |       |               |               |
       .  ===  .  === S>T ===  .  === F>L ===  .  === M>F
       |       |       |                               |
       .  === L>M ===  .      M>C ===  .  ===  +S ===  #
       |       |       |       |       |       |       |
      T>C ===  .  === C>F ===  .  === F>R ===  .  ===  .
      """),
    hint_directions: "EEEEEESWWWWWSESWWSEEENEEE",
    star_directions: "EEEESEESWWWWSWWSEEENESENE",
    most_breath: 11,
  },
  // Number 108
  Party {
    place: "Parts Unknown",
    invitation: "The K in KNOWN would like to make itself known.",
    birthday: Birthday { host: :k, first_word: "KNOWN", candles: 9 },
    town: Town.parse("""
       .  === B>W ===  .  === O>E ===  .  === W>E ===  .
       |                       |       |       |       |
      T>B ===  .  ===  .  ===  .  === O>I ===  .  === E+L
               |       |       |       |       |       |
       .  === I>O      .  ===  -S ===  .  ===  -N ===  .
       |       |       |               |       |       |
       @  ===  .  ===  .       .  === B>T ===  .  ===  #
       |               |       |       |       |       |
      N>S ===  .  === W>B ===  .  ===  .       +S ===  .
      """),
    hint_directions: "SEEENENWNWWWNEEEEEESSWSE",
    star_directions: "SEEENENNWSWSWNNWNEEEEEESSWSE",
    most_breath: 11,
  },
  // Number 109
  Party {
    place: "Fidget Fen",
    invitation: "The W in WRITHE can't sit still for one more quiet party.",
    birthday: Birthday { host: :w, first_word: "WRITHE", candles: 9 },
    town: Town.parse("""
       .  ===  -S ===  .  === E>I      .  ===  +E ===  .
       |       |               |       |       |       |
      I>E ===  .  ===  -E ===  .  ===  -S ===  .  === R>H
       |       |       |       |       |               |
       .  === I+S      .  ===  .  ===  .  === R>A ===  #
               |       |       |       |       |       |
       @  ===  .  === D>S ===  -H ===  .  ===  .       .
       |       |       |       |       |               |
       .  ===  +D ===  .       .  ===  .  ===  +S ===  .
      """),
    hint_directions: "ESENENWNWSWNNEEESESEE",
    star_directions: "ESENENWNWSWNNEEESENEESS",
    most_breath: 10,
  },
  // Number 110
  Party {
    place: "Octave Oaks",
    invitation: "The G in EIGHT has counted to ten. Hugh is invited, so his name counts.",
    birthday: Birthday { host: :g, first_word: "EIGHT", candles: 9 },
    town: Town.parse("""
       @  ===  .  ===  .  === N>H ===  .  === I>U ===  .
       |               |       |       |       |       |
      E>R ===  .      S>N      .  === S>H      .  ===  -H
       |       |       |       |       |               |
       .  ===  .       .  === N>H ===  .  ===  .       #
       |               |               |       |       |
      R>S ===  .  ===  +S ===  .       -S ===  .  ===  .
       |       |       |       |       |       |       |
       .  ===  .       .  ===  -T ===  .  === H>N ===  .
      """),
    hint_directions: "SSSEEESEENWNWNENEESS",
    star_directions: "SSSEEESEENWNWWNNEEEESS",
    most_breath: 10,
  },
  // Number 111
  Party {
    place: "Hassock Heights",
    invitation: "The K in KNEELS has a question to pop.",
    birthday: Birthday { host: :k, first_word: "KNEELS", candles: 9 },
    town: Town.parse("""
       -L ===  .  === S>D ===  .      O>I ===  .  ===  .
       |       |       |       |       |       |       |
       @       .  ===  .      W>T ===  .  ===  .  ===  -N
       |       |       |       |       |       |       |
       .  ===  .      D>L ===  .  ===  .  ===  +S      #
       |               |       |       |       |       |
       .       -L ===  .      B>W ===  .  ===  .  === W>B
       |       |       |               |       |       |
      S>L ===  .  === E>W ===  .  === E>O ===  .  ===  .
      """),
    hint_directions: "NEESSSWSEEENENWWNENEESS",
    star_directions: "NEESSSWSEEEEENWNWSWNNENEESS",
    most_breath: 11,
  },
  // Number 112
  Party {
    place: "Sidepocket",
    invitation: "The T in HUSTLER has only been pretending that it can't talk.",
    birthday: Birthday { host: :t, first_word: "HUSTLER", candles: 9 },
    town: Town.parse("""
       -L ===  .  ===  .  ===  .  ===  .  ===  -D ===  .
       |                               |       |       |
       .  ===  +S ===  .       .  === S>D ===  .      B>H
       |       |       |       |       |       |       |
       @  ===  .       -R ===  .  ===  .  === H>B ===  .
       |       |       |       |       |       |       |
       .  === H>R      .  === R>H ===  .  ===  .  === E+D
       |               |       |       |       |       |
       -S ===  .  === R>S      .  === S>R ===  .  ===  #
      """),
    hint_directions: "SENNESSENEENWNEESSSWWSEE",
    star_directions: "NESSWSEENENEENWNEESSSWWSEE",
    most_breath: 10,
  },
  // Number 113
  Party {
    place: "Present Tense",
    invitation: "The E in GAVE brought the best present, and can't say so.",
    birthday: Birthday { host: :e, first_word: "GAVE", candles: 9 },
    town: Town.parse("""
       .  === L>M ===  -M ===  .  === T>D ===  .  ===  +T
       |       |       |       |       |       |       |
       .  === A>I ===  .  === P>L      .  === I>U      #
       |       |               |                       |
       @       .  ===  .  ===  .  ===  .  ===  .       .
       |       |               |               |       |
      G>S ===  .  ===  .      M>P ===  .  === N>T ===  .
       |       |       |       |       |       |       |
       .  ===  .  === V>F ===  .  === F>M ===  .  === S>N
      """),
    hint_directions: "SEESEEEENWNWWWWNENEESENES",
    star_directions: "SEESEEEENWWWNNWWNEEESENES",
    most_breath: 12,
  },
  // Number 114
  Party {
    place: "Figure Eight",
    invitation: "The G in EIGHT has gone round in circles. Hugh is invited, so his name counts.",
    birthday: Birthday { host: :g, first_word: "EIGHT", candles: 9 },
    town: Town.parse("""
      E>M ===  .  ===  .  === E>R ===  .  ===  .  ===  .
       |       |       |                       |       |
       @       .       .  ===  .  ===  .  === I>U === H>E
       |       |       |       |       |       |       |
       .  === M>L ===  .       .  === H>N      .  ===  #
               |               |       |       |
       .  === L>R      .  ===  -T ===  .  === S>H ===  .
       |       |       |       |       |       |       |
      T+S ===  .  === R>S ===  .       -S ===  .  === N>H
      """),
    hint_directions: "NESSSWSEENEESENNNES",
    star_directions: "NESSSWSEENENESSEENWNNES",
    most_breath: 11,
  },
  // Number 115
  Party {
    place: "Knighting Hall",
    invitation: "The K in KNEEL is waiting to be told \"Arise, and speak up.\"",
    birthday: Birthday { host: :k, first_word: "KNEEL", candles: 9 },
    town: Town.parse("""
       .  ===  -D ===  .  === E>W ===  .  ===  .  ===  .
       |               |               |               |
      S>D ===  .       .       .  === E>O ===  .  === T+S
               |       |       |       |       |       |
       .  ===  -L ===  .  === W+S ===  .  === W>B ===  .
       |       |                       |       |       |
       @  ===  .       -S ===  .  === O>I ===  .  === B>T
       |       |       |       |       |               |
       +S ===  .  ===  .  ===  -N ===  .  ===  .  ===  #
      """),
    hint_directions: "SENNNWNEEEESESESWWWSEEE",
    star_directions: "SENNNWNEEEESWSEEESWWWWSEEEE",
    most_breath: 11,
  },
  // Number 116
  Party {
    place: "Helter Skelter",
    invitation: "The T in HUSTLE has finally stopped to catch its breath.",
    birthday: Birthday { host: :t, first_word: "HUSTLE", candles: 9 },
    town: Town.parse("""
       .  === H>B ===  .  ===  .  ===  -L ===  .  ===  #
       |       |               |               |       |
      R>H      .  ===  .  ===  -S ===  .  ===  .  ===  .
       |       |       |       |       |       |       |
       .      B>R ===  .  ===  .  === R>B      .  === S>R
       |       |       |       |       |       |
       +D ===  .  ===  .  ===  -R ===  .  === H>R ===  .
       |       |       |                       |       |
       @  ===  .  ===  +R ===  .  === R>S ===  .  === E+R
      """),
    hint_directions: "EEEEENWNNWSWWSWNNNEEEEEE",
    star_directions: "EEEEEENWWWNENWWSWSWNNNEEEEEE",
    most_breath: 11,
  },
  // Number 117
  Party {
    place: "Bangle Borough",
    invitation: "The W in WRISTS is tired of leaving the noise to the bracelets.",
    birthday: Birthday { host: :w, first_word: "WRISTS", candles: 9 },
    town: Town.parse("""
       .  === I>E      .  === S>E ===  .  ===  +D ===  .
       |       |       |       |       |       |       |
       @       .  ===  +S      .  === T+H ===  .  === D>S
       |       |       |               |       |       |
       .  ===  -S ===  .  ===  .  ===  .       -H ===  .
       |       |       |               |       |
      E>I ===  .  ===  -S      .  ===  .       .  === R>H
       |               |       |       |               |
       .  ===  .  ===  .  ===  +E ===  .  ===  .  ===  #
      """),
    hint_directions: "NESSWSEESENENNNEESSWSES",
    star_directions: "NESSWSEENNNEESENESSWSES",
    most_breath: 10,
  },
  // Number 118
  Party {
    place: "Humble Pie",
    invitation: "The E in PIE has four and twenty blackbirds' worth to sing.",
    birthday: Birthday { host: :e, first_word: "PIE", candles: 9 },
    town: Town.parse("""
       @  ===  .  === P>T ===  .  ===  .  === V>F ===  #
       |               |               |       |       |
       .  ===  .  ===  .  ===  .      M>V ===  .  === M>F
       |               |       |               |
       .       .  === I+M      .  ===  .  === F>C ===  .
       |       |       |       |       |               |
       .  === I>A ===  .  ===  .  === S>F ===  .  === F>M
       |               |       |       |               |
      M>L ===  .  === T>S ===  .  ===  .  === L>F ===  .
      """),
    hint_directions: "EESSSWWSEEEEEENWWNENEN",
    star_directions: "EESSSWWSEEEEEENWWNENWNEE",
    most_breath: 10,
  },
  // Number 119
  Party {
    place: "Slim Chance",
    invitation: "The G in SLIGHT has no small plans. Hugh is invited, so his name counts.",
    birthday: Birthday { host: :g, first_word: "SLIGHT", candles: 9 },
    town: Town.parse("""
       +S ===  .  === L>S ===  .  === H>N ===  .  ===  .
       |       |               |       |       |       |
       .  ===  -F      .  ===  -T ===  .  ===  -S ===  .
       |       |       |       |       |               |
       .  ===  .  ===  .  ===  .  === S>H ===  .  === N>H
               |       |               |               |
       .  === S>F      .  ===  -S      .  ===  .  ===  #
       |       |               |       |               |
       @  ===  .  ===  .  ===  .      I>U ===  .  ===  -H
      """),
    hint_directions: "EEENWNWWNNEEESENESESWWSSEEN",
    star_directions: "NENNWNEEESENESESWWSSEEN",
    most_breath: 10,
  },
  // Number 120
  Party {
    place: "Journey's End",
    invitation: "The U in GUIDES has brought you all this way to have the last word.",
    birthday: Birthday { host: :u, first_word: "GUIDES", candles: 9 },
    town: Town.parse("""
      D>S ===  .  ===  -S ===  .  ===  .  ===  .  ===  #
       |               |       |       |               |
       @       .  ===  .  === S>D      .  ===  .       .
       |       |       |       |       |       |       |
      E>D ===  .  === D>L ===  .  === B>Q ===  .  === G>Q
       |       |       |               |       |       |
       .  ===  .       .       .  ===  .  === D>T ===  .
       |       |       |       |       |       |       |
      D+S ===  .  === G>B ===  .  ===  -S ===  .  === B>G
      """),
    hint_directions: "NEEESSWWWSSEEEENENWNNEE",
    star_directions: "NEEESSWWWSSEEEENESENNNN",
    most_breath: 10,
  },
]

// Surprise parties 41 to 80. tools/planner proposed the towns, and they were named by hand.
import ../parade { Birthday }
import ../party { Party }
import ../town { Town }

pub const middling: List<Party> = [
  // Number 41
  Party {
    place: "Alibi Alley",
    invitation: "The U in GUILTY has the right to remain silent, and is sick of it.",
    birthday: Birthday { host: :u, first_word: "GUILTY", candles: 6 },
    town: Town.parse("""
      B>Q ===  .  ===  .  ===  .  ===  .  ===  #
       |               |                       |
       .  === D>T ===  .  ===  -S ===  .  === G>B
       |       |       |       |       |       |
       .  ===  .  === G>Q ===  .      D+S ===  .
                       |               |       |
       -Y ===  .  ===  .  === T>D ===  .       .
       |               |       |       |       |
       @  ===  .  === T>E ===  .  === E>D ===  .
      """),
    hint_directions: "NEEEENENWWWWWNEEEEE",
    star_directions: "NEESEENNENWWWWWNEEEEE",
    most_breath: 7,
  },
  // Number 42
  Party {
    place: "Long Stretch",
    invitation: "The B in LIMB has been limbering up for this all week.",
    birthday: Birthday { host: :b, first_word: "LIMB", candles: 6 },
    town: Town.parse("""
      S>O ===  .  === I>A ===  .  ===  .  ===  #
       |       |               |       |       |
       .       -C      .  === L>J ===  .  ===  -M
       |       |       |       |               |
       .       .  ===  +S      .  ===  -S ===  .
       |       |       |       |       |       |
       .       .       .       .  ===  .  ===  .
       |       |       |       |       |       |
       @  ===  .  ===  C+      .  ===  .  === J>L
      """),
    hint_directions: "EENNWNNEESSEENN",
    star_directions: "EENNWNNEESSESSENNNN",
    most_breath: 7,
  },
  // Number 43
  Party {
    place: "Lantern Lane",
    invitation: "The G in LIGHT wants its turn to shine. Hugh is invited, so his name counts.",
    birthday: Birthday { host: :g, first_word: "LIGHT", candles: 6 },
    town: Town.parse("""
       @  ===  .  ===  .  ===  .  ===  .  ===  #
       |               |       |       |       |
      L>M ===  .  === L>N      .  ===  .      H>S
               |       |       |               |
       .  === M>S ===  .  ===  -T ===  .       .
       |                       |       |       |
      T>S ===  .  === S>N ===  .       .  === I>U
       |       |       |       |       |       |
       .  ===  -S ===  .  ===  .  === N>H ===  .
      """),
    hint_directions: "SESEESWSEENENNN",
    star_directions: "SESWSESENESENENNN",
    most_breath: 7,
  },
  // Number 44
  Party {
    place: "Canary Court",
    invitation: "The E in CAGE has been taking lessons from the canary.",
    birthday: Birthday { host: :e, first_word: "CAGE", candles: 6 },
    town: Town.parse("""
       .  === C>T ===  .  === T>C ===  .  ===  .
       |       |       |       |               |
      G>P ===  .  === P>K ===  .  === V>F ===  .
       |               |       |               |
       @  ===  .  ===  .  === E+S      .  ===  #
               |       |       |       |       |
       .  === K>V ===  .  ===  .       .  === V>D
       |                                       |
       .  ===  .  === C>W ===  .  === S>D ===  .
      """),
    hint_directions: "NEEESSWWWSEEEEENN",
    star_directions: "NNESENESSSWWWSEEEEENN",
    most_breath: 8,
  },
  // Number 45
  Party {
    place: "Hindsight Heath",
    invitation: "The K in KNEW had the answer all along. Nobody asked.",
    birthday: Birthday { host: :k, first_word: "KNEW", candles: 6 },
    town: Town.parse("""
       @  ===  .  === N>S ===  .  === W>T ===  .
       |       |                       |       |
      E>O      .  ===  .  ===  .  ===  .  === T>B
       |       |       |       |       |
       .  ===  +N ===  .  ===  .  ===  -S ===  #
       |       |       |       |               |
       .  ===  .  ===  .  === B>T ===  .       -N
       |       |       |               |       |
       +S ===  .       .  ===  .  === O>I ===  .
      """),
    hint_directions: "SSENNEEESSWWSSEEENN",
    star_directions: "SSENNEEEESWSWSESENN",
    most_breath: 8,
  },
  // Number 46
  Party {
    place: "Scribble Down",
    invitation: "The W in WRITE has run out of ink, and will have to say it.",
    birthday: Birthday { host: :w, first_word: "WRITE", candles: 6 },
    town: Town.parse("""
       @  ===  .  ===  -E ===  .  === I+S ===  .
       |       |       |       |       |       |
      E+S ===  .       .  ===  -S ===  .  === I>E
       |                       |       |       |
       .  === T+H ===  .  ===  .  ===  +S ===  .
       |       |       |       |       |
       -H      .       .  === E>I ===  .  === R>A
       |       |               |       |       |
       .  ===  .  ===  .  ===  .  ===  .  ===  #
      """),
    hint_directions: "SENEEEESWWSSEES",
    star_directions: "SENEESENESSWWSEES",
    most_breath: 7,
  },
  // Number 47
  Party {
    place: "Nearly There",
    invitation: "The G in NIGH feels that its hour is near. Hugh is invited, so his name counts.",
    birthday: Birthday { host: :g, first_word: "NIGH", candles: 6 },
    town: Town.parse("""
       .  ===  .  ===  .  ===  .  === T>S ===  #
       |               |               |       |
       .  === N>S ===  .  ===  -T ===  .      H>S
               |               |       |       |
      T+S ===  .  ===  .  ===  .  ===  -S      .
       |       |       |       |       |       |
       .  ===  +T      .  ===  .  ===  .  === I>U
       |       |       |       |       |       |
       @  ===  .  ===  .       .  === S>H ===  .
      """),
    hint_directions: "NENNENEESSSSENNNN",
    star_directions: "ENWNENEEESSSENNNN",
    most_breath: 7,
  },
  // Number 48
  Party {
    place: "Errand End",
    invitation: "The T in BUSTLED fetched all the chairs, and wants to give a toast.",
    birthday: Birthday { host: :t, first_word: "BUSTLED", candles: 6 },
    town: Town.parse("""
       @  ===  .  ===  .  ===  .      H>R ===  .
       |       |               |       |       |
       .  === D>S ===  .       .  ===  .  ===  -L
       |       |       |       |       |       |
       -S ===  .  ===  .       .  === S>D      #
       |                       |       |       |
       .  === B>H ===  .  === R>D ===  .       .
       |       |               |       |       |
       .  ===  .  === E+R ===  .  === R>S ===  .
      """),
    hint_directions: "ESSWSESEENNNENESS",
    star_directions: "ESSWSESEEENNNNESS",
    most_breath: 7,
  },
  // Number 49
  Party {
    place: "Hinge Hollow",
    invitation: "The B in JAMBS has noticed that even the hinges get to squeak.",
    birthday: Birthday { host: :b, first_word: "JAMBS", candles: 6 },
    town: Town.parse("""
       .  === J>L ===  .  === A>I ===  .  === S>O
       |       |               |               |
       @       .  ===  .  ===  .       .  ===  #
       |               |       |       |
       .       .  ===  .  ===  C+      .  ===  -M
       |       |       |       |       |       |
      B+S      .  ===  -S ===  .      L>J ===  .
       |       |       |       |       |       |
       .  ===  -C ===  .  === I>A ===  .  ===  .
      """),
    hint_directions: "NEEESSSWWSEEEENNWNE",
    star_directions: "NEEESSSWWSEEENENWNE",
    most_breath: 7,
  },
  // Number 50
  Party {
    place: "Brass Knocker",
    invitation: "The K in KNOBS has finally found the one marked Volume.",
    birthday: Birthday { host: :k, first_word: "KNOBS", candles: 6 },
    town: Town.parse("""
       .  === B>W ===  .  ===  .  ===  .  ===  #
       |               |               |       |
       -S ===  .       .  === W+N ===  .       -N
       |       |       |       |       |       |
       @  ===  .      T>W ===  .      N>S      .
               |       |               |       |
       .  === B>T ===  .  ===  .  ===  .  === O>I
       |       |       |       |       |       |
      T+S ===  .  ===  .  ===  .  === W>T ===  .
      """),
    hint_directions: "NNEESEESSSENNNN",
    star_directions: "NESSENNEESSSENNNN",
    most_breath: 7,
  },
  // Number 51
  Party {
    place: "Supper Sutton",
    invitation: "The E in DINE has been trying to ask for the salt since noon.",
    birthday: Birthday { host: :e, first_word: "DINE", candles: 6 },
    town: Town.parse("""
      D>M ===  .  === C>N      .  ===  .  ===  #
       |               |       |       |       |
       .      M>P ===  .  ===  +T ===  .  === I>H
       |       |       |               |       |
      N>C      .  ===  .       .  ===  .  ===  .
       |       |               |               |
       @       .  ===  -N ===  .  === P>D ===  .
       |       |       |       |       |       |
       .  ===  .  ===  .       .  ===  .  === D>T
      """),
    hint_directions: "NNNEESWSSEEEENWNWNEE",
    star_directions: "NNNEESWSSEEESENNNN",
    most_breath: 7,
  },
  // Number 52
  Party {
    place: "Compass Point",
    invitation: "The U in GUIDED has been on the tour, and has one question.",
    birthday: Birthday { host: :u, first_word: "GUIDED", candles: 6 },
    town: Town.parse("""
       @  ===  .  ===  .  ===  .  ===  .  ===  .
       |               |                       |
      E+S ===  .  ===  -D ===  .  ===  .  ===  #
       |       |               |       |       |
       .  === D>S      .  === B>Q ===  .      G>Q
               |       |       |       |       |
       -S ===  .      G>B ===  .      D>L ===  .
       |       |               |       |       |
       .  === S>L ===  .  === E>T ===  .  ===  .
      """),
    hint_directions: "EESWWSESWSEEEEENNN",
    star_directions: "EESWWSESWSEEENWNENEE",
    most_breath: 7,
  },
  // Number 53
  Party {
    place: "Upper Ladder",
    invitation: "The B in CLIMB wants to reach the top, and try out the echo.",
    birthday: Birthday { host: :b, first_word: "CLIMB", candles: 6 },
    town: Town.parse("""
       .  === I>A      .  ===  -S ===  .  === A>I
       |       |       |       |       |       |
       -C      .  === L>J ===  .  === J>L      .
       |       |       |       |       |       |
       .  ===  .       .       -M ===  .      B+O
       |       |       |       |               |
       +S ===  .       .  ===  .       .  ===  #
       |               |       |       |       |
       @  ===  .  === B+S ===  .  ===  .  ===  .
      """),
    hint_directions: "NNNNESENEESSWSSENE",
    star_directions: "NNNNESENESENESSS",
    most_breath: 7,
  },
  // Number 54
  Party {
    place: "Tugging Towers",
    invitation: "The W in WRESTS means to get the microphone away from the R.",
    birthday: Birthday { host: :w, first_word: "WRESTS", candles: 6 },
    town: Town.parse("""
       -S ===  .  ===  -S ===  .  ===  .  ===  #
       |               |                       |
       .  === R>A ===  .  ===  .  ===  .  ===  -R
       |       |       |               |       |
      E>I      .  === T+E ===  .  ===  -R ===  .
       |       |               |       |       |
       .       .       .  ===  +S ===  .  ===  -E
       |       |       |       |       |       |
       @  ===  .  ===  +R      .  ===  .  ===  .
      """),
    hint_directions: "NNNNEESSESEENNN",
    star_directions: "NNNNEESSWSSENENESENNN",
    most_breath: 8,
  },
  // Number 55
  Party {
    place: "Rambling Rise",
    invitation: "The E in HIKE always brings up the rear, and longs to yodel.",
    birthday: Birthday { host: :e, first_word: "HIKE", candles: 6 },
    town: Town.parse("""
       .  === I>A ===  .  === B>L ===  .  === L>C
       |       |       |       |       |       |
       +S ===  .       .  ===  .  ===  -S ===  .
       |       |               |       |       |
       .  === L>B ===  .  === K>P      .  ===  .
                       |       |       |
       .  ===  .  === H>L      .       .  === K>F
       |       |               |               |
       @  ===  .  ===  .  === P>F ===  .  ===  #
      """),
    hint_directions: "NEENWNWNEEEEESSWSES",
    star_directions: "NEENWNWNEEEEESWWSSSEE",
    most_breath: 8,
  },
  // Number 56
  Party {
    place: "Kneecap Knoll",
    invitation: "The K in KNEE won't take another quiet birthday sitting down.",
    birthday: Birthday { host: :k, first_word: "KNEE", candles: 6 },
    town: Town.parse("""
      W>T ===  .  === O>I ===  .  ===  -S ===  .
       |               |       |       |       |
       .  === N>S ===  .       .  ===  .       #
               |               |       |       |
       @  ===  .  ===  .  ===  .  ===  .  ===  -N
       |       |       |       |       |       |
      E>W ===  .       +N      .      S>L ===  .
       |       |       |       |               |
       .  === E>O ===  .  ===  +S ===  .  ===  .
      """),
    hint_directions: "SESENNWNWNEEESESEN",
    star_directions: "SESENNWNWNEEEESSEN",
    most_breath: 7,
  },
  // Number 57
  Party {
    place: "Woolly Wold",
    invitation: "The B in LAMB is tired of feeling sheepish.",
    birthday: Birthday { host: :b, first_word: "LAMB", candles: 6 },
    town: Town.parse("""
       -C ===  .  === I>A ===  .  === L>J ===  .
       |       |                       |       |
       .  === B+S ===  .  ===  .  ===  .  ===  -S
       |               |               |       |
       @       .  ===  C+ ===  .  ===  -M ===  .
       |       |       |       |               |
      A>I ===  .       .  ===  .  ===  .       .
       |       |               |       |       |
       .  ===  +O ===  .  ===  .  ===  .  ===  #
      """),
    hint_directions: "SENENWWNEEEESSESS",
    star_directions: "SENENWWNEEEEESWSESS",
    most_breath: 7,
  },
  // Number 58
  Party {
    place: "Anvil Acre",
    invitation: "The G in WROUGHT has been hammering out a few remarks.",
    birthday: Birthday { host: :g, first_word: "WROUGHT", candles: 6 },
    town: Town.parse("""
       .  ===  -S ===  .  ===  N+ ===  .  === H>A
       |       |       |       |       |       |
       .  ===  .       .  ===  .  === B>N ===  #
       |       |       |       |       |       |
      F>S ===  .  ===  -F      .  ===  .  ===  .
       |       |               |       |
       .      B>F ===  .  ===  -R ===  .  ===  .
       |                               |       |
       @  ===  .  === W>D ===  .  === D>B ===  .
      """),
    hint_directions: "EEEENWWWNENNEEES",
    star_directions: "EEEENWWWNWNNEEEEES",
    most_breath: 7,
  },
  // Number 59
  Party {
    place: "Summons Square",
    invitation: "The W in WRIT demands a fair hearing.",
    birthday: Birthday { host: :w, first_word: "WRIT", candles: 6 },
    town: Town.parse("""
       .  === E+S ===  .  ===  -S ===  .  ===  -R
       |       |       |       |       |       |
      T+H ===  .       -H ===  .       .  ===  #
       |               |       |               |
       .  ===  +E      .  === I>E ===  .  ===  .
       |       |       |       |       |       |
       @  ===  .  ===  -E ===  .  === I+S ===  .
       |       |                       |       |
       .  ===  .  ===  .  ===  .  ===  .  === R>A
      """),
    hint_directions: "ENWNNEESSSEESENNN",
    star_directions: "ENWNNEESSSEENWNNEES",
    most_breath: 8,
  },
  // Number 60
  Party {
    place: "Oven Mitcham",
    invitation: "The E in BAKE made the cake, and would like to mention it.",
    birthday: Birthday { host: :e, first_word: "BAKE", candles: 6 },
    town: Town.parse("""
       .  === T>W ===  .  === V>F      .  ===  .
       |               |       |       |       |
      B>T      .  === K>V ===  .  ===  +S ===  .
       |       |       |       |       |       |
       @       .  ===  .  ===  .  ===  .      W>C
       |       |                       |       |
       .       .       -S ===  .  === V>K ===  .
       |       |       |       |       |       |
       .  === B>C ===  .  === K>F ===  .  ===  #
      """),
    hint_directions: "NNEESEEESSWWSEE",
    star_directions: "NNEESEEESSWWWSEEE",
    most_breath: 7,
  },
  // Number 61
  Party {
    place: "Autumn Ash",
    invitation: "The T in RUSTLED is turning over a new and noisier leaf.",
    birthday: Birthday { host: :t, first_word: "RUSTLED", candles: 6 },
    town: Town.parse("""
       .  === D>R ===  .  ===  -R ===  .  === S>R
       |       |       |       |       |       |
      S>D ===  .  === B>H      .  === H>B      .
       |               |       |               |
       @  ===  .       .      E+D ===  .       .
       |       |       |       |       |       |
       .  === D>S ===  .  ===  .  ===  .       .
       |       |       |       |               |
       .  ===  .  === R>B      .  ===  -L ===  #
      """),
    hint_directions: "ESSENNNWWNEEEEESSSS",
    star_directions: "ESSENNNWWNEEEESWSSSEE",
    most_breath: 8,
  },
  // Number 62
  Party {
    place: "Elbow Bend",
    invitation: "The B in LIMBS has tried waving. Now it will try shouting.",
    birthday: Birthday { host: :b, first_word: "LIMBS", candles: 6 },
    town: Town.parse("""
       @  ===  .  ===  C+ ===  .  ===  .  ===  #
       |               |               |       |
       .  ===  -S ===  .       .  ===  .  ===  .
       |       |       |       |       |
       .  ===  .       .       .       -M ===  .
               |       |       |       |       |
       .  ===  -C ===  .  === L>J ===  .  === J>L
       |       |       |       |       |       |
       .  ===  .  === I>A ===  .  ===  +S ===  .
      """),
    hint_directions: "EESWSSSENESENNNNE",
    star_directions: "EESWSSESENESENNWNNE",
    most_breath: 7,
  },
  // Number 63
  Party {
    place: "Owl's Hoot",
    invitation: "The G in NIGHTS lies awake, rehearsing. Hugh is invited, so his name counts.",
    birthday: Birthday { host: :g, first_word: "NIGHTS", candles: 6 },
    town: Town.parse("""
       @  ===  .  === L>N ===  .  ===  -T ===  .
       |       |       |       |       |       |
      N>F      .       .  ===  .       .  === N>H
       |       |       |       |       |
       .  ===  -S ===  .  ===  .  === I>U ===  .
       |       |       |       |       |       |
      F>R ===  .  === R>L      .  ===  .       -H
       |       |       |               |       |
       .  ===  .  ===  .  ===  .  === F>N ===  #
      """),
    hint_directions: "SSESSEEENWNNNEESWSESS",
    star_directions: "SSSEENWNNEEEESWSESS",
    most_breath: 8,
  },
  // Number 64
  Party {
    place: "Finish Line",
    invitation: "The E in RACE always comes last, and never gets interviewed.",
    birthday: Birthday { host: :e, first_word: "RACE", candles: 7 },
    town: Town.parse("""
      N>K ===  .  ===  +S ===  .  === K>V ===  .
       |       |       |       |       |       |
       .       .  ===  .  ===  .  ===  .       -S
       |       |       |       |       |       |
      G>N ===  .  === W>C      .      V>F ===  .
               |       |       |       |       |
       @  ===  .       .  ===  .  ===  .  ===  #
       |       |       |       |       |       |
      C>G ===  .  === R>W      .  === K>G ===  .
      """),
    hint_directions: "SEENNWWNNEEEESSES",
    star_directions: "SEENNWWNNEEEEESSWSE",
    most_breath: 8,
  },
  // Number 65
  Party {
    place: "Crusty Corner",
    invitation: "The K in KNEAD is ready to rise to the occasion.",
    birthday: Birthday { host: :k, first_word: "KNEAD", candles: 7 },
    town: Town.parse("""
       .  === W>B ===  .  === B>T      .  === T+S
       |       |       |       |       |       |
       .       .  === E>O ===  .  === O>I ===  .
       |       |       |       |       |       |
       @  ===  .       .      W>T ===  .  ===  -N
       |       |       |       |               |
      A>E      .  === E>W ===  .  ===  .  ===  #
       |       |       |               |       |
       .  ===  -D      .  ===  .  ===  .  ===  .
      """),
    hint_directions: "SSENENNESENNESSS",
    star_directions: "SSENENNWNEESENESSS",
    most_breath: 8,
  },
  // Number 66
  Party {
    place: "Lasso Gulch",
    invitation: "The T in RUSTLER is the strong, silent type, but not by choice.",
    birthday: Birthday { host: :t, first_word: "RUSTLER", candles: 7 },
    town: Town.parse("""
       .  === S>D ===  .  === E+D ===  .  === R>B
       |               |       |               |
       -R ===  .  === H>R ===  .  ===  .  ===  .
       |       |       |       |               |
       .  ===  -S ===  .  === E+R ===  .       -L
       |               |       |       |       |
       .  ===  .       .  ===  .  === R>H      #
       |       |       |       |       |       |
       @  ===  .  ===  .  === R>S ===  .  === H>B
      """),
    hint_directions: "EEENENWWWWNEENESEESS",
    star_directions: "EEENENWWWWNEENEEESSS",
    most_breath: 8,
  },
  // Number 67
  Party {
    place: "Grapple Green",
    invitation: "The W in WREST is about to seize its moment.",
    birthday: Birthday { host: :w, first_word: "WREST", candles: 7 },
    town: Town.parse("""
       .  ===  -S ===  .  ===  -S ===  .  ===  -R
       |       |       |       |               |
      E>I ===  .  ===  -S      .  === E+R      .
       |       |       |               |       |
       .  === T+S      .  ===  +S      .  === R>H
       |       |       |       |       |       |
       @  ===  .       .       .  === T+E ===  #
       |       |       |       |       |       |
       .  ===  .      R>A ===  .       .  ===  .
      """),
    hint_directions: "NNEESESENNWNEESSS",
    star_directions: "NENWNEESSESENNWNEESSS",
    most_breath: 9,
  },
  // Number 68
  Party {
    place: "Dog's Ear",
    invitation: "The E in PAGE would love to be read aloud for once.",
    birthday: Birthday { host: :e, first_word: "PAGE", candles: 7 },
    town: Town.parse("""
       .  === W>R ===  .  ===  .  === W>C ===  .
       |       |       |       |       |       |
      P>W ===  .  ===  .  ===  .       .  === V>G
       |       |       |       |       |       |
       @       .  === P>C ===  .       +S ===  #
       |       |                       |       |
       .  === R>C      .  === P>V ===  .       .
       |               |       |       |       |
      G>N ===  .  === N>P ===  .  === C>W ===  .
      """),
    hint_directions: "NNESSSWSEENEENNES",
    star_directions: "NNESSSWSEENESENNNNESS",
    most_breath: 9,
  },
  // Number 69
  Party {
    place: "Pillow Field",
    invitation: "The G in FIGHT is ready for round two. Hugh is invited, so his name counts.",
    birthday: Birthday { host: :g, first_word: "FIGHT", candles: 7 },
    town: Town.parse("""
       .  ===  .  === T+S ===  .  ===  -H ===  #
       |       |       |       |               |
       .  === E>S ===  .      I>U ===  .       .
               |       |       |       |       |
      F>E ===  .       -T ===  .  === S>H ===  .
       |               |       |       |       |
       @  ===  .  ===  .  ===  .  ===  .  === N>H
       |               |       |       |       |
      F>S ===  .  === H>N ===  .  ===  -S ===  .
      """),
    hint_directions: "NENNESSESSENNNWNEE",
    star_directions: "NENNESSSSEENENWNWNEE",
    most_breath: 9,
  },
  // Number 70
  Party {
    place: "Latch End",
    invitation: "The K in KNOB has waited politely for its turn.",
    birthday: Birthday { host: :k, first_word: "KNOB", candles: 7 },
    town: Town.parse("""
       .  ===  .  ===  .  === T+S ===  .  ===  .
       |       |       |       |       |       |
      W+N ===  .  === N>S ===  .       -N ===  #
       |       |       |       |       |       |
       .  === B>W      .  ===  .  ===  .       .
               |       |       |       |       |
       @  ===  .      W>B ===  .  === O>I ===  .
       |       |               |               |
       +S ===  .  ===  .  === B>T ===  .  ===  -S
      """),
    hint_directions: "ENWNEESSESEENWNNE",
    star_directions: "ENWNEESSESEENWNWNNESE",
    most_breath: 8,
  },
  // Number 71
  Party {
    place: "False Whiskers",
    invitation: "The U in GUISE has been under cover for far too long.",
    birthday: Birthday { host: :u, first_word: "GUISE", candles: 7 },
    town: Town.parse("""
       .  === D>L ===  .  ===  .  ===  .  === B>Q
       |       |       |               |       |
      S>D      .  ===  .  === B>G ===  .       .
       |       |       |       |       |       |
       @  ===  .      D>T ===  .      G>Q ===  .
               |       |       |       |       |
       .  === E>D      .  ===  -S      .  ===  #
       |       |       |       |       |       |
      D+S ===  .  === G>B ===  .       .  ===  .
      """),
    hint_directions: "NNESSSWSEENENWNNEEESSS",
    star_directions: "NNESSSWSEENENWNEESES",
    most_breath: 8,
  },
  // Number 72
  Party {
    place: "Hurry Scurry",
    invitation: "The T in HUSTLED got here early, to be sure of a word in edgewise.",
    birthday: Birthday { host: :t, first_word: "HUSTLED", candles: 7 },
    town: Town.parse("""
       .  ===  -S ===  .  === H>R ===  .  ===  +R
       |       |       |               |       |
       .  ===  .  ===  -R ===  .  === S>D      .
                       |       |       |       |
       .  === D>R ===  .      R>B      .  === R>S
       |       |       |       |               |
       @       .  === R+S ===  .  ===  -L ===  .
       |       |       |               |       |
       .  ===  .       .  === B>R ===  .  ===  #
      """),
    hint_directions: "NEENNEEESSWNWSSEES",
    star_directions: "NESENNWNEEEESSWNWSSEES",
    most_breath: 9,
  },
  // Number 73
  Party {
    place: "Runway Meadow",
    invitation: "The E in PLANE sits in the tail, and dreams of a sonic boom.",
    birthday: Birthday { host: :e, first_word: "PLANE", candles: 7 },
    town: Town.parse("""
       .  ===  .  === L>W ===  .  === W>T ===  .
       |               |       |       |       |
       .  === N>K      .  === T>C ===  .  === K>P
               |       |       |       |       |
       -P ===  .  === P>N ===  .  === N>G      .
       |       |               |       |       |
       @       .  ===  .  ===  .       .  === G>F
       |       |       |                       |
       .  === L>C ===  .  ===  .  === N>F ===  #
      """),
    hint_directions: "NENWNEEEEESWWWSESWSEEE",
    star_directions: "NENWNEEEEESWWWSEESES",
    most_breath: 8,
  },
  // Number 74
  Party {
    place: "Purl Parish",
    invitation: "The K in KNIT has a long yarn to tell.",
    birthday: Birthday { host: :k, first_word: "KNIT", candles: 7 },
    town: Town.parse("""
       .  ===  .  ===  .  === W+N ===  .  === N>S
       |               |                       |
       .  === B>W ===  .  ===  .  ===  +S ===  .
       |       |                       |       |
      T>B ===  .       .  === B>T ===  .  === W>B
       |               |               |       |
       .  === I>O ===  .  ===  .  ===  -N ===  #
       |       |       |       |       |       |
       @  ===  .  === O>I ===  .  ===  .  === W>T
      """),
    hint_directions: "ENWNNEEEEESWWWSSENEE",
    star_directions: "ENWNNEENEEESSWWWSSENEE",
    most_breath: 8,
  },
  // Number 75
  Party {
    place: "Clanking Keep",
    invitation: "The G in KNIGHT is lifting its visor. Hugh is invited, so his name counts.",
    birthday: Birthday { host: :g, first_word: "KNIGHT", candles: 7 },
    town: Town.parse("""
      N>S ===  .  ===  -T ===  .  === S>H ===  .
       |       |       |       |       |       |
       .  ===  .  ===  .       -S ===  .  === I>U
                       |       |       |       |
       .  === M>S ===  .  ===  .  === T>S      .
       |       |       |       |       |       |
       @       .  ===  .  === L>M ===  .      H>E
       |       |       |       |       |       |
       -K ===  .  === N>L ===  .       .  ===  #
      """),
    hint_directions: "SEEENWWNENNEEESSSS",
    star_directions: "SEEENWWNEEENWNEESSSS",
    most_breath: 8,
  },
  // Number 76
  Party {
    place: "Chapter Close",
    invitation: "The W in WRITER is still trying to find its voice.",
    birthday: Birthday { host: :w, first_word: "WRITER", candles: 7 },
    town: Town.parse("""
      R>H ===  .  === S>D ===  .  ===  -D ===  .
       |       |       |                       |
       .      T+H ===  .  === E>S ===  .  ===  -H
       |               |       |       |       |
       .  ===  .       -R      .  ===  -S ===  .
       |       |       |       |               |
       .  ===  .  ===  .  === R>A ===  .  === I+S
       |       |       |       |               |
       @  ===  .  === R+S      .  ===  .  ===  #
      """),
    hint_directions: "EENNNWNEEEESWWSSSEE",
    star_directions: "EENNNWNEEEESWWSEESWWSEE",
    most_breath: 9,
  },
  // Number 77
  Party {
    place: "Signpost Cross",
    invitation: "The U in GUIDES knows the way, but has only ever pointed.",
    birthday: Birthday { host: :u, first_word: "GUIDES", candles: 7 },
    town: Town.parse("""
       @  ===  .  === S>D ===  .  ===  -D ===  .
       |       |               |       |       |
       .       .  ===  .  === D+S      .  === D>L
       |               |       |       |       |
       -S ===  .  === G>B ===  .  === E>D ===  .
       |       |                       |       |
       .  === D>T      .  === B>G ===  .  === E>T
       |       |       |       |       |       |
       .  ===  .  ===  .       .  === G>Q ===  #
      """),
    hint_directions: "EEEEESSWWWWSSENEESE",
    star_directions: "EEEEESSWWNWSWWSESENEESE",
    most_breath: 9,
  },
  // Number 78
  Party {
    place: "Sideline",
    invitation: "The E in SIDE would like to tell its side of the story.",
    birthday: Birthday { host: :e, first_word: "SIDE", candles: 7 },
    town: Town.parse("""
      M>P ===  .  ===  -L ===  .  ===  .  === I>H
       |       |       |               |       |
       .  === T>M ===  .  === P>T ===  .       .
       |       |       |               |       |
       .  ===  .  === D>L ===  .  === T>D      #
               |       |       |       |       |
       .  === S>H ===  .  === H>T ===  .  === E+T
       |       |                               |
       @  ===  .  ===  .  ===  .  ===  .  ===  .
      """),
    hint_directions: "NEEENWWNWNEESEENESS",
    star_directions: "NEEENWWNWNEESEESSEN",
    most_breath: 8,
  },
  // Number 79
  Party {
    place: "Sunny Spell",
    invitation: "The G in BRIGHT has had a brilliant idea. Hugh is invited, so his name counts.",
    birthday: Birthday { host: :g, first_word: "BRIGHT", candles: 7 },
    town: Town.parse("""
       @  ===  .       .  ===  .  ===  .  ===  .
       |       |       |       |               |
       -B      .  ===  -T ===  .  ===  .  ===  #
       |       |               |       |       |
       .  === R>S ===  .  ===  -S ===  .      H>S
       |       |       |               |       |
      R>E ===  .  === T>S ===  .  === S>N      .
       |       |       |       |               |
       .  === E>S ===  .  === N>H ===  .  === I>U
      """),
    hint_directions: "SSESENEESWSEENNN",
    star_directions: "SSSESENNEESWSEENNN",
    most_breath: 8,
  },
  // Number 80
  Party {
    place: "Wriggle Wick",
    invitation: "The W in WRITHED has been squirming to say something.",
    birthday: Birthday { host: :w, first_word: "WRITHED", candles: 7 },
    town: Town.parse("""
       .  === S>R      .  ===  -R ===  .  ===  #
       |       |       |                       |
       -H      .  === I>E ===  .  ===  -S      .
       |       |       |       |       |       |
       .  ===  -R ===  .  === R>A ===  .  ===  .
       |               |       |       |
      D>S ===  .  ===  -E ===  .  === I+S ===  .
       |       |       |       |       |       |
       @  ===  .  ===  .  ===  .  ===  .  ===  +S
      """),
    hint_directions: "NNNNESSESSEEENWWNEENN",
    star_directions: "NNNNESSESESEENWNNWWNEEE",
    most_breath: 9,
  },
]

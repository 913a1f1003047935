// Every spelling that the marchers can sit down for. The page doesn't need this list. It's how the
// tests and the planner tell a spelling that has been judged from one that nobody has looked at.

pub const spellings: Set<Text> = Set.of(read_through.words().list().map(word => "{word}"))

// None of these is an ordinary English word. A few, such as WITE and SUGH, are old or dialect words,
// which the game doesn't take. If a town changes, read the new ones too.
const read_through = """
  BAFE BAME BIFE BIME BUDTLE BUDTLED BUIDE BUIDES BUILDD BUILE BUILTS BUISE BUISES BUSTE BUSTES
  BUSTLEDD BUSTLEDR BUSTLEH BUSTLERD BUSTLESD CALE CIKE CIME CJAMB CJAMBS CLAMB CLAMBS FAFE GUIDD
  GUIE GUILL GUISD GUITE HUDTLE HUDTLED HUGHT HUSTE HUSTED HUSTES HUSTLEDD HUSTLESD HUTLE HUTLED
  JIMB JIMBS KEE KEW KNEOL KNET KNEWD KNEWL KNEWN KNIB KNITL KNITN KNIW KNIWS KNOTD KNOTL KNOTN
  KNOWD KNOWL KNOWND KOT KOTS KOW KOWS LAFE LIGET LIGH LIMBSO LUGHT NIGE NIGET NIGN NUGH NUGHT QUIDE
  QUILD QUILE QUISE RUDTLED RUSTE RUSTER RUSTES RUSTLEDD RUSTLEDR RUSTLEH RUSTLERD RUSTLESD RUTLE
  RUTLED RUTLER SIGET SIGNT SIME SUGH SUGHT SUSTLE SUSTLED TAFE TIFE WHOTE WITE WITES WOTE WRESTH
  WRET WRETE WRETES WRETHE WRETHES WRETS WRISTE WRISTES WRISTHE WRISTHES WRITHS WROT WROTES WROTHE
  """

// Every spelling that the marchers can sit down for. The page doesn't need this list. It's how the
// tests and the planner tell a spelling that has been judged from one that nobody has looked at.

pub const spellings: Set<Text> = Set.of(read_through.words().list().map(word => "{word}"))

// None of these is an ordinary English word. A few, such as WITE and SUGH, are old or dialect
// words, which the game doesn't take. If a town changes, read the new ones too.
const read_through = """
  BAFE BAME BIFE BIME BOUGA BOUGHTT BRAGUES BROGUESS BROLUES BUDTLE BUDTLED BUIDE BUIDES BUILDD
  BUILE BUILES BUILTS BUISE BUISES BUSTE BUSTES BUSTLEDD BUSTLEDR BUSTLEDS BUSTLEH BUSTLERD BUSTLESD
  BVAGUE BVOGUE BVOGUES CALE CAMET CIKE CIME CJAMB CJAMBS CLAMB CLAMBS CLIMBO CLIMBSS CODEO COMBSS
  DAE DOMET DOUGA DOUGHT FAFE FAMET FBOUGHT FOME FOUGHTT GUIDD GUIE GUILL GUISD GUISEL GUIST GUITE
  HHNE HIGE HIGN HNE HODE HOMET HOTE HUDTLE HUDTLED HUGHT HUSTE HUSTED HUSTER HUSTES HUSTLEDD
  HUSTLEDR HUSTLESD HUTLE HUTLED IGH JIMB JIMBS KEADS KEE KEED KEES KEW KNEA KNEADL KNEAL KNEEDL
  KNEEDS KNEELD KNEELL KNEESL KNEESS KNEOL KNEOS KNET KNEWD KNEWL KNEWN KNIB KNIBS KNITL KNITN KNIW
  KNIWS KNOE KNOTD KNOTL KNOTN KNOWD KNOWL KNOWND KOT KOTS KOW KOWS LAFE LIGET LIGH LIMBSO LIMBSS
  LIPE LUGHT MADES NHTE NIGE NIGET NIGN NOUGH NUGH NUGHT OUGAT OUGH OUGHTT PAKE PAKES QUIDE QUILD
  QUILE QUISE RAGUE RAGUES RICET RIE ROGUESS ROLUE ROUGHT RUDTLED RURTLE RUSTE RUSTER RUSTES RUSTLEB
  RUSTLEDD RUSTLEDR RUSTLEDS RUSTLEH RUSTLERD RUSTLESD RUTLE RUTLED RUTLER SBONE SBOUGHT SDOUGH
  SFOUGHT SHHNE SHNE SIGE SIGET SIGHN SIGNT SIME SLIGH SLIGHS SNOUGHT SODE SOMET SOUGAT SROUGHT
  SSOUGHT STNE STOE SUGH SUGHT SUGN SUSTLE SUSTLED TAFE THNE TIFE TOB TOBS TOMBO TOMBOS USTLES
  VOGUESS VOLUE WACE WACES WAFE WAFES WAITES WAOTE WHOTE WITE WITES WOBS WOMBO WOMBOS WOMBSS WOTE
  WRAAK WRAAKS WRCCK WRCCKS WREEK WREEKS WRESTH WRET WRETE WRETES WRETHE WRETHES WRETS WRISTE
  WRISTES WRISTHE WRISTHES WRITEHS WRITHS WRITR WROT WROTER WROTES WROTHE WRSIT WRSITS
  """

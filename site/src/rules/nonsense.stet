// Every spelling that the marchers can sit down for. The page doesn't need this list. It's how the
// tests and the planner tell a spelling that has been judged from one that nobody has looked at.

pub const spellings: Set<Text> = Set.of(read_through.words().list().map(word => "{word}"))

// None of these is an ordinary English word. A few, such as WITE and SUGH, are old or dialect
// words, which the game doesn't take. If a town changes, read the new ones too.
const read_through = """
  BAFE BAME BAPE BAPES BIFE BIME BOUGA BOUGHTT BRAGUES BRIGH BROGUESS BROLUES BSIGHT BUDTLE BUDTLED
  BUIDE BUIDES BUILDD BUILE BUILES BUILTS BUISE BUISES BURTLE BURTLED BUSTE BUSTES BUSTLEDD BUSTLEDR
  BUSTLEDS BUSTLEH BUSTLERD BUSTLESD BVAGUE BVOGUE BVOGUES CALE CAMET CIKE CIME CJAMB CJAMBS CJIMB
  CJIMBS CLAMB CLAMBS CLIB CLIBS CLIMBO CLIMBSS CODEO COMBSS DAE DHE DIDE DILE DINET DOMET DOUGA
  DOUGHT EIGH EIGHS EUGHT FAFE FAMET FBOUGHT FIGH FIGNT FOME FOUGAT FOUGHTT FROUGHT FUGHT GUIDD
  GUIDEDS GUIDESD GUIDSES GUIDT GUIE GUILEY GUILL GUISD GUISEL GUIST GUITE HHDE HHNE HIDET HIGE HIGN
  HILE HIPE HNE HODE HOMET HOTE HUDTLE HUDTLED HUDTLER HUGHT HUSTE HUSTED HUSTER HUSTERS HUSTES
  HUSTLEB HUSTLEBS HUSTLEDD HUSTLEDR HUSTLEDRS HUSTLEDS HUSTLERD HUSTLESD HUSTLESS HUTLE HUTLED IGH
  IGHT IGN JAMBSS JIMB JIMBS KEAD KEADS KEE KEED KEES KEW KLIGHT KNEA KNEADL KNEAL KNEEDL KNEEDS
  KNEELD KNEELL KNEEN KNEESL KNEESN KNEESS KNEO KNEOL KNEOS KNET KNEWD KNEWL KNEWN KNEWS KNIB KNIBS
  KNIGH KNIGHS KNITL KNITN KNITSS KNIW KNIWN KNIWS KNOAD KNOBN KNOBSS KNOE KNOTD KNOTL KNOTN KNOTSS
  KNOWD KNOWL KNOWND KNOWNS KNOWSN KNOWSS KNUGHT KNWAD KOT KOTS KOW KOWS KSEE KSEEL KSEW KSIGHT KSIT
  KSITS KSOB KSOBS KSOT KSOTS KSOW KSOWS LAFE LAGE LAMBSS LAPE LAPES LIGET LIGH LIGHS LIMBSO LIMBSS
  LIPE LUGHT LUGHTS MADES MHLE MIE MIGH MIGHS MILET MINET MUGHT NBOUGHT NBROUGHT NFOUGHT NHTE NIGE
  NIGET NIGHS NIGHTH NIGN NNOUGHT NOUGH NROUGHT NUGH NUGHT NUGHTS NWROUGHT OUGAT OUGH OUGHTT PAKE
  PAKES PAPE PCANE PHE PIET QUIDE QUILD QUILE QUISE RAGUE RAGUES RANE RICET RIE RIGH RIGHS ROGUESS
  ROLUE ROUGHT RUDTLE RUDTLED RUDTLER RUGHT RUGHTS RURTLE RUSTE RUSTER RUSTERS RUSTES RUSTLEB
  RUSTLEBS RUSTLEDD RUSTLEDR RUSTLEDRS RUSTLEDS RUSTLEH RUSTLEHS RUSTLERD RUSTLERR RUSTLESD RUSTLESR
  RUTLE RUTLED RUTLER SBONE SBOUGHT SDOUGH SFOUGHT SHHNE SHNE SIDET SIGE SIGET SIGHH SIGHN SIGHSS
  SIGNH SIGNT SIGTS SIME SLIGH SLIGHS SNOUGHT SODE SOMET SOUGAT SROUGHT SSOUGHT STNE STOE SUGH SUGHS
  SUGHT SUGHTS SUGN SUGNS SUSTLE SUSTLED TAFE TAGE TANE TAVE TAVES THLE THNE TIDET TIET TIFE TOB
  TOBS TOMBO TOMBOS USTLE USTLED USTLES VOGUESS VOLUE WACE WACES WAEST WAESTS WAFE WAFES WAITE
  WAITES WAITHED WAITHES WAOTE WAPE WAPES WHITHE WHITHES WHOTE WITE WITES WOBS WOMBO WOMBOS WOMBSS
  WOTE WOUGHT WRAAK WRAAKS WRCCK WRCCKS WREEK WREEKS WRESST WRESSTS WRESTES WRESTH WRESTHS WRESTSR
  WRESTSS WRET WRETE WRETER WRETES WRETHE WRETHES WRETS WRISTE WRISTES WRISTH WRISTHE WRISTHED
  WRISTHES WRISTHS WRISTSS WRITD WRITEA WRITEAS WRITED WRITEH WRITEHS WRITESR WRITESS WRITH WRITHD
  WRITHEDS WRITHESS WRITHIS WRITHS WRITIS WRITR WRITRS WRITSE WRITSS WROT WROTER WROTES WROTHE
  WROUGAT WRSIT WRSITS WRST
  """

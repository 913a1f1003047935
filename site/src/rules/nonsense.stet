// Every spelling that the marchers can sit down for. The page doesn't need this list. It's how the
// tests and the planner tell a spelling that has been judged from one that nobody has looked at.

pub const spellings: Set<Text> = Set.of(read_through.words().list().map(word => "{word}"))

// None of these is an ordinary English word. A few, such as WITE and SUGH, are old or dialect
// words, which the game doesn't take. If a town changes, read the new ones too.
const read_through = """
  BAFE BAME BAPE BAPES BIFE BIME BOUGA BOUGHTT BRAGUES BRIGH BROGUESS BROLUES BSIGHT BUDTLE BUDTLED
  BUDTLER BUIDE BUIDED BUIDES BUILDD BUILE BUILES BUILTS BUISE BUISES BURTLE BURTLED BUSTE BUSTES
  BUSTLEDD BUSTLEDR BUSTLEDS BUSTLEH BUSTLERD BUSTLESD BVAGUE BVOGUE BVOGUES CACE CAKENS CALE CAMET
  CAVEO CIKE CIME CJAMB CJAMBS CJIMB CJIMBS CLAMB CLAMBS CLIB CLIBS CLIMBO CLIMBSS CODEO COMBSS DAE
  DALET DAMET DAVE DHE DICEN DIDE DILE DIMET DINEN DINET DOMET DOUGA DOUGHT DUME DUSTLE DUSTLED
  DUSTLES EIGET EIGH EIGHS EIGNT EIGST ELIGHT EUGHT FAFE FALE FAMET FBOUGHT FEIGHT FIGET FIGH FIGHS
  FIGNT FLIGET FLIGH FLIGHS FLIGNT FLUGHT FOME FOUGAT FOUGHTT FRIGET FRIGH FRIGHS FRIGNT FROUGHT
  FRUGHT FSIGHT FSIGHTS FUGHT FUGHTS GACE GACES GAFE GAMEO GAVED GAVET GIFE GIVET GUIDD GUIDDD
  GUIDDS GUIDEDS GUIDESD GUIDET GUIDSE GUIDSES GUIDT GUIE GUILEY GUILL GUISD GUISDS GUISEL GUIST
  GUITE GUITES GUVE HHDE HHNE HIDET HIGE HIGN HILE HIPE HNE HODE HOMET HOTE HUDTLE HUDTLED HUDTLER
  HUGHT HUGN HUSTE HUSTED HUSTER HUSTERS HUSTES HUSTLEB HUSTLEBS HUSTLEDD HUSTLEDR HUSTLEDRS
  HUSTLEDS HUSTLEH HUSTLERD HUSTLESD HUSTLESS HUTLE HUTLED HUTLER IGH IGHT IGN JAMBSS JIMB JIMBS
  KEAD KEADS KEE KEED KEES KEW KLIGHT KNEA KNEADL KNEAL KNEB KNEBS KNEEDL KNEEDS KNEELD KNEELL
  KNEELSS KNEEN KNEESL KNEESN KNEESS KNELW KNEO KNEOD KNEOL KNEOLS KNEOS KNESW KNET KNETS KNEWD
  KNEWL KNEWLS KNEWN KNEWS KNIB KNIBS KNIGH KNIGHS KNITD KNITL KNITN KNITSD KNITSS KNIW KNIWN KNIWNS
  KNIWS KNOAD KNOBD KNOBN KNOBNS KNOBSD KNOBSS KNOE KNOEN KNOES KNOTD KNOTL KNOTN KNOTSD KNOTSS
  KNOWD KNOWL KNOWND KNOWNL KNOWSN KNOWSS KNUGHT KNWAD KOT KOTS KOW KOWS KSEE KSEEL KSEW KSIGHT KSIT
  KSITS KSOB KSOBS KSOT KSOTS KSOW KSOWS LAFE LAFES LAGE LAKEN LAKENS LAMBSS LAPE LAPES LICEN LIGET
  LIGH LIGHS LIGNT LIMBSO LIMBSS LIPE LLIGHT LUGHT LUGHTS MADES MAME MHLE MICEN MIE MIGET MIGH MIGHS
  MIGNT MIGST MILET MINEN MINET MUGHT NACE NACES NAFE NALE NATE NBOUGHT NBROUGHT NFOUGHT NHTE NIGE
  NIGET NIGHS NIGHTH NIGN NNOUGHT NOUGH NROUGHT NUGH NUGHT NUGHTS NWROUGHT OUGAT OUGH OUGHTT PAE
  PAKE PAKES PAPE PCANE PHE PIET PIME QUIDE QUIDES QUILD QUILDS QUILE QUISE QUISES RAGUE RAGUES RAME
  RANE RICEN RICET RIE RIGET RIGH RIGHS RIGNT RINE RLIGHT ROGUESS ROLUE ROUGHT RSUSTLE RSUSTLED
  RUDTLE RUDTLED RUDTLER RUGHT RUGHTS RURTLE RURTLED RUSTE RUSTER RUSTERS RUSTES RUSTLEB RUSTLEBS
  RUSTLEDD RUSTLEDR RUSTLEDRS RUSTLEDS RUSTLEH RUSTLEHS RUSTLERD RUSTLERR RUSTLESD RUSTLESR RUTLE
  RUTLED RUTLER SACE SAE SAFEO SAFET SALEO SAMEO SAMES SAMET SAPE SAVEO SAVET SBONE SBOUGHT SDOUGH
  SEIGHT SFIGHT SFLIGHT SFOUGHT SHHNE SHNE SIDET SIE SIFE SIGE SIGES SIGET SIGHH SIGHN SIGHSS SIGHTH
  SIGHTN SIGNH SIGNT SIGNTS SIGSS SIGST SIGTS SILE SIME SIVE SLIGET SLIGH SLIGHS SLUGHT SNOUGHT SODE
  SOMET SOUGAT SRIGHT SROUGHT SSOUGHT STNE STOE SUGH SUGHS SUGHT SUGHTS SUGN SUGNS SUSTLE SUSTLED
  SUSTLES TACE TACES TAE TAFE TAGE TAKED TALEO TANE TAVE TAVES THLE THNE TIDET TIET TIFE TIPE TIVE
  TOB TOBS TOMBO TOMBOS USTLE USTLED USTLES VOGUESS VOLUE WACE WACES WAEST WAESTS WAFE WAFES WAITE
  WAITES WAITHE WAITHED WAITHES WAME WAOTE WAPE WAPES WHEST WHESTS WHITHE WHITHES WHOTE WITE WITES
  WOBS WOMBO WOMBOS WOMBSS WOTE WOUGHT WRAAK WRAAKS WRCCK WRCCKS WREEK WREEKS WRESST WRESSTS WRESTD
  WRESTE WRESTES WRESTH WRESTHS WRESTSE WRESTSR WRESTSS WRET WRETE WRETER WRETES WRETHE WRETHES
  WRETS WRISSTS WRISTD WRISTE WRISTES WRISTH WRISTHE WRISTHED WRISTHES WRISTHS WRISTSD WRISTSE
  WRISTSS WRITD WRITEA WRITEAS WRITED WRITEE WRITEH WRITEHS WRITERSS WRITESR WRITESS WRITH WRITHD
  WRITHEDS WRITHEE WRITHESS WRITHI WRITHIS WRITHS WRITHSS WRITI WRITIS WRITR WRITRS WRITSD WRITSE
  WRITSS WROT WROTER WROTES WROTHE WROUGAT WRSIT WRSITE WRSITES WRSITS WRST WSITE WSITES WSITHE
  WSITHED
  """

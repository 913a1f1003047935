// Every word that the game accepts, with how it's said. Each was marked silent or heard by hand.
// Words that people say in two ways, such as SAKE and NUMBER, are left out on purpose.

// The letters that have birthdays.
pub table Host | letter: Char {
  k            | 'K'
  b            | 'B'
  g            | 'G'
  w            | 'W'
  u            | 'U'
  t            | 'T'
  e            | 'E'
}

pub type Voice = silent | heard

pub table word_list(host: Host, voice: Voice) -> Str {
  :k | :silent => silent_k
  :k | :heard  => "KEEL=keel KEELS=keelz KIT=kit KITS=kits KOB=kob KOBS=kobz"
  :b | :silent => silent_b
  :b | :heard  => heard_b
  :g | :silent => silent_g
  :g | :heard  => "HUG=hug HUGE=hyooj HUGS=hugz NOUGAT=noo-gut"
  :w | :silent => silent_w
  :w | :heard  => heard_w
  :u | :silent => silent_u
  :u | :heard  => "QUILT=kwilt VALUE=val-yoo"
  :t | :silent => silent_t
  :t | :heard  => heard_t
  :e | :silent => silent_e
  :e | :heard  => heard_e
}

const silent_k = """
  KNEAD=need KNEADS=needz KNEE=nee KNEED=need KNEEL=neel KNEELS=neelz KNEES=neez KNEW=nyoo KNIT=nit
  KNITS=nits KNOB=nob KNOBS=nobz KNOT=not KNOTS=nots KNOW=noh KNOWN=nohn KNOWNS=nohnz
  KNOWS=nohz
  """

const silent_b = """
  CLIMB=klyme CLIMBS=klymez COMB=kohm COMBS=kohmz JAMB=jam JAMBS=jamz LAMB=lam LAMBS=lamz LIMB=lim
  LIMBS=limz TOMB=toom TOMBS=toomz WOMB=woom WOMBS=woomz
  """

const heard_b = """
  COB=kob COBS=kobz COMBO=kom-boh COMBOS=kom-bohz JAB=jab JABS=jabz LAB=lab LABS=labz LIMBO=lim-boh
  LIMBOS=lim-bohz
  """

const silent_g = """
  BOUGH=bow BOUGHS=bowz BOUGHT=bawt BRIGHT=brite BROUGHT=brawt DOUGH=doh DROUGHT=drowt EIGHT=ayt
  EIGHTS=ayts FIGHT=fite FIGHTS=fites FLIGHT=flite FLIGHTS=flites FOUGHT=fawt FRIGHT=frite HIGH=hye
  HUGH=hyoo KNIGHT=nite LIGHT=lite LIGHTS=lites MIGHT=mite NIGH=nye NIGHT=nite NIGHTS=nites
  NOUGHT=nawt OUGHT=awt RIGHT=rite RIGHTS=rites SIGH=sye SIGHS=size SIGHT=site SIGHTS=sites
  SIGN=sine SIGNS=sinez SLIGHT=slite SOUGHT=sawt WROUGHT=rawt
  """

const silent_w = """
  WRACK=rak WRACKS=raks WREAK=reek WREAKS=reeks WRECK=rek WRECKS=reks WREST=rest WRESTS=rests
  WRIST=rist WRISTS=rists WRIT=rit WRITE=rite WRITER=rye-ter WRITERS=rye-terz WRITES=rites
  WRITHE=rythe WRITHED=rythed WRITHES=rythez WRITS=rits WROTE=rote
  """

const heard_w = """
  WAIST=wayst WAISTS=waysts WAIT=wayt WAITS=wayts WEAK=week WEST=west WHACK=wak WHACKS=waks WHIT=wit
  WHITE=wite WHITES=wites WHITS=wits WIT=wit WITHE=with WITHES=withs WITS=wits
  """

const silent_u = """
  BROGUE=brohg BROGUES=brohgz BUILD=bild BUILDS=bildz BUILT=bilt GUIDE=gide GUIDED=gide-id
  GUIDES=gidez GUILD=gild GUILDS=gildz GUILE=gile GUILT=gilt GUILTY=gil-tee GUISE=gize
  GUISES=gize-iz ROGUE=rohg ROGUES=rohgz VAGUE=vayg VOGUE=vohg VOGUES=vohgz
  """

const silent_t = """
  BUSTLE=buss-ul BUSTLED=buss-uld BUSTLER=buss-ler BUSTLERS=buss-lerz BUSTLES=buss-ulz
  HUSTLE=huss-ul HUSTLED=huss-uld HUSTLER=huss-ler HUSTLERS=huss-lerz HUSTLES=huss-ulz
  RUSTLE=russ-ul RUSTLED=russ-uld RUSTLER=russ-ler RUSTLERS=russ-lerz RUSTLES=russ-ulz
  """

const heard_t = """
  BUSTED=bus-tid BUSTER=bus-ter BUTLE=but-ul BUTLED=but-uld BUTLER=but-ler HURTLE=hur-tul
  HURTLED=hur-tuld RUSTED=rus-tid
  """

const silent_e = """
  BAKE=bayk BAKED=baykt BAKES=bayks BIKE=byk BIKES=byks BONE=bohn CAGE=kayj CAKE=kayk CAKED=kaykt
  CAKES=kayks CAME=kaym CANE=kayn CANES=kaynz CAPE=kayp CAPES=kayps CAVE=kayv CAVES=kayvz CODE=kohd
  COME=kum DALE=dayl DAME=daym DICE=dyss DIE=dy DIME=dym DINE=dyn DOME=dohm DUE=dyoo DYE=dy
  FACE=fayss FADE=fayd FADES=faydz FAKE=fayk FAKES=fayks FAME=faym FIFE=fyf GALE=gayl GALES=gaylz
  GAME=gaym GAMES=gaymz GATE=gayt GATES=gayts GAVE=gayv GIVE=giv HIDE=hyd HIKE=hyk HOE=hoh HOLE=hohl
  HOME=hohm HONE=hohn HOSE=hohz LACE=layss LAKE=layk LAKES=layks LANE=layn LICE=lyss LIFE=lyf
  LIKE=lyk LIKES=lyks LIME=lym LIMES=lymz LINE=lyn MACE=mayss MADE=mayd MAKE=mayk MAKES=mayks
  MANE=mayn MICE=myss MILE=myl MINE=myn NAME=naym NAMES=naymz NAVE=nayv NOSE=nohz NOTE=noht
  PAGE=payj PANE=payn PANES=paynz PIE=py PILE=pyl PINE=pyn PLANE=playn RACE=rayss RAGE=rayj
  RAKE=rayk RAKES=rayks RICE=ryss RODE=rohd SAFE=sayf SALE=sayl SALES=saylz SAME=saym SAVE=sayv
  SAVED=sayvd SHOE=shoo SHONE=shohn SIDE=syd SOME=sum STONE=stohn TAKE=tayk TAKES=tayks TALE=tayl
  TALES=taylz TAME=taym TAMES=taymz TAPE=tayp TIDE=tyd TIE=ty TILE=tyl TIME=tym TOE=toh TONE=tohn
  WADE=wayd WADES=waydz WAGE=wayj WAKE=wayk WAKES=wayks WANE=wayn WAVE=wayv WAVED=wayvd WAVES=wayvz
  """

const heard_e = """
  CAFE=ka-fay CAFES=ka-fayz CAGES=kay-jiz CAMEO=kam-ee-oh COMET=kom-it DIET=dy-et DUET=dyoo-et
  FACES=fay-siz FADED=fay-did HE=hee LACES=lay-siz LINEN=lin-in MACES=may-siz NOSES=noh-ziz
  PAGES=pay-jiz RACES=ray-siz RAGES=ray-jiz RODEO=roh-dee-oh SHE=shee THE=thuh WADED=way-did
  WAGES=way-jiz
  """

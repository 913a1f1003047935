// Every word that the game accepts, with how it's said. Each was marked silent or heard by hand.
// Words that people say in two ways, such as SAKE and NUMBER, are left out on purpose.

// The letters that have birthdays.
pub table Host | letter: Char {
  k            | 'K'
  b            | 'B'
  g            | 'G'
  w            | 'W'
  u            | 'U'
  t            | 'T'
  e            | 'E'
}

pub type Voice = silent | heard

pub table word_list(host: Host, voice: Voice) -> Str {
  :k | :silent => silent_k
  :k | :heard  => "KEEL=keel KIT=kit KITS=kits KOB=kob KOBS=kobz"
  :b | :silent => silent_b
  :b | :heard  => "LIMBO=lim-boh"
  :g | :silent => silent_g
  :g | :heard  => "HUGE=hyooj"
  :w | :silent => silent_w
  :w | :heard  => heard_w
  :u | :silent => silent_u
  :u | :heard  => "QUILT=kwilt"
  :t | :silent => silent_t
  :t | :heard  => heard_t
  :e | :silent => silent_e
  :e | :heard  => "CAFE=ka-fay"
}

const silent_k = """
  KNEE=nee KNEED=need KNEEL=neel KNEES=neez KNEW=nyoo KNIT=nit KNITS=nits KNOB=nob KNOBS=nobz
  KNOT=not KNOTS=nots KNOW=noh KNOWN=nohn KNOWS=nohz
  """

const silent_b = """
  CLIMB=klyme CLIMBS=klymez JAMB=jam JAMBS=jamz LAMB=lam LAMBS=lamz LIMB=lim LIMBS=limz
  """

const silent_g = """
  HIGH=hye HUGH=hyoo LIGHT=lite NIGH=nye NIGHT=nite SIGH=sye SIGHT=site SIGN=sine
  """

const silent_w = """
  WREST=rest WRIST=rist WRISTS=rists WRIT=rit WRITE=rite WRITES=rites WRITHE=rythe WRITHES=rythez
  WRITS=rits WROTE=rote
  """

const heard_w = """
  WEST=west WHIT=wit WHITE=wite WHITES=wites WHITS=wits WITHE=with WITHES=withs WITS=wits
  """

const silent_u = """
  BUILD=bild BUILDS=bildz BUILT=bilt GUIDE=gide GUIDES=gidez GUILD=gild GUILDS=gildz GUILE=gile
  GUILT=gilt GUISE=gize GUISES=gize-iz
  """

const silent_t = """
  BUSTLE=buss-ul BUSTLED=buss-uld BUSTLER=buss-ler BUSTLES=buss-ulz HUSTLE=huss-ul HUSTLED=huss-uld
  HUSTLER=huss-ler HUSTLES=huss-ulz RUSTLE=russ-ul RUSTLED=russ-uld RUSTLER=russ-ler
  RUSTLES=russ-ulz
  """

const heard_t = """
  BUSTED=bus-tid BUSTER=bus-ter BUTLE=but-ul BUTLED=but-uld BUTLER=but-ler RUSTED=rus-tid
  """

const silent_e = """
  BAKE=bayk BIKE=byk CAKE=kayk CAME=kaym FIFE=fyf LIFE=lyf LIKE=lyk LIME=lym SAFE=sayf SALE=sayl
  SAME=saym TALE=tayl TAME=taym TILE=tyl TIME=tym
  """

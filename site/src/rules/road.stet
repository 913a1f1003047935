// The parade's road. Only this file can change one, so no gesture can break the claims below.
import ./booth { Booth }
import ./town { Corner, Heading, Town }

pub type Refusal = past_the_cake | no_street | booth_used | crossing

pub type Road { pub readonly town: Town, pub readonly corners: List<Corner> }
  claim @corners.size > 0 and @corners[0] == @town.start
  // It keeps to the streets, and stops at the cake.
  claim every i in 1..@corners.size { @town.has_street(@corners[i - 1], @corners[i]) }
  claim every i in 1..@corners.size { @corners[i - 1] != @town.cake }
  // It never comes back to a corner, and so never to a booth.
  claim every later in 0..@corners.size {
    every earlier in 0..later { @corners[earlier] != @corners[later] }
  }
  // It never moves to another town.
  claim every method { identical(@town, old @town) }

pub fn Road.new(town: Town) -> Road { Road { town, corners: [town.start] } }

pub fn Road.end(self) -> Corner {
  claim result == @corners.last()

  @corners[@corners.size - 1]
}

pub fn Road.is_begun(self) -> Bool { @corners.size > 1 }

pub fn Road.reaches_cake(self) -> Bool {
  claim result == @corners.has(@town.cake)

  @end() == @town.cake
}

// Says why the road can't go on to this corner, or returns none if it can.
pub fn Road.refusal(self, next: Corner) -> Refusal? {
  claim match result {
    some(:past_the_cake) => @corners.has(@town.cake)
    some(:no_street) => not @town.has_street(@end(), next)
    some(:booth_used) => @corners.has(next) and @town.booths.has(next)
    some(:crossing) => @corners.has(next) and not @town.booths.has(next)
    none => @town.has_street(@end(), next) and not @corners.has(next) and not @reaches_cake()
  }

  if @reaches_cake() { return Refusal.past_the_cake }
  if not @town.has_street(@end(), next) { return Refusal.no_street }
  if not @corners.has(next) { return none }
  if @town.booths.has(next) { Refusal.booth_used } else { Refusal.crossing }
}

pub fn Road.extend(edit self, next: Corner) -> Refusal? {
  spec is_open = old @town.has_street(old @end(), next) and not old @corners.has(next)
  claim (result is none) == (is_open and old @end() != @town.cake)
  claim if result is none { @corners == old @corners + [next] } else { identical(self, old self) }

  if @refusal(next) is some(refusal) { return refusal }
  @corners.push(next)
  none
}

// Rubs out whatever comes after this corner, if it's on the road.
pub fn Road.cut_back_to(edit self, corner: Corner) {
  claim (old @corners).starts_with(@corners)
  claim if old @corners.has(corner) { @end() == corner } else { identical(self, old self) }

  if @corners.find(corner) is some(at) { @corners.truncate(at + 1) }
}

pub fn Road.before_end(self) -> Corner? { @corners.get(@corners.size - 2) }

// A booth on the road, and how many streets from the start it is.
pub data Visit { distance: Int, booth: Booth }

pub fn Road.visits(self) -> List<Visit> {
  claim every visit in result { 0 <= visit.distance < @corners.size }
  claim every visit in result { @town.booths.get(@corners[visit.distance]) == visit.booth }
  claim every i in 1..result.size { result[i - 1].distance < result[i].distance }
  claim result.size == @corners.count(corner => @town.booths.has(corner))

  var visits = List<Visit>()
  for distance, corner in @corners {
    if @town.booths.get(corner) is some(booth) { visits.push(Visit { distance, booth }) }
  }

  visits
}

// What each booth on the road would spell, whether or not that's a word.
pub fn Road.spellings(self, first_word: Str) -> List<Text> {
  claim result.size == @visits().size
  claim every i in 0..result.size {
    result[i] == @visits()[i].booth.respell(if i == 0 { first_word } else { result[i - 1] })
  }

  var words = List<Text>()
  for visit in @visits() {
    words.push(visit.booth.respell(words.last() else first_word))
  }

  words
}

// Follows compass directions such as "NEES", and returns none if the road can't go that way.
pub fn Road.following(town: Town, directions: Str) -> Road? {
  claim if result is some(road) { identical(road.town, town) }

  var road = Road(town)
  for initial in directions.lower_ascii().bytes {
    heading = try Heading.all.first_where(it => it.name[0] == initial)
    if road.extend(road.end().toward(heading)) is not none { return none }
  }

  road
}

// The compass directions that Road.following would turn back into this road.
pub fn Road.directions(self) -> Text {
  var initials = ""
  for i in 1..@corners.size {
    heading = Heading.all.first_where(it => @corners[i - 1].toward(it) == @corners[i])
      else panic("a road has jumped")
    initials.add(heading.name[..1])
  }

  initials.upper_ascii()
}

// Seen as lines on the map, two stretches of a road never touch, unless one follows the other.
pub proof fn never_crosses_itself(road: Road, earlier: Size, later: Size) {
  require earlier + 1 < later and later + 1 < road.corners.size
  claim not may_touch(
    road.corners[earlier],
    road.corners[earlier + 1],
    road.corners[later],
    road.corners[later + 1],
  )
}

// The lines from a to b and from c to d can only touch if the boxes round them do.
spec fn may_touch(a: Corner, b: Corner, c: Corner, d: Corner) -> Bool {
  overlap(a.column, b.column, c.column, d.column) and overlap(a.row, b.row, c.row, d.row)
}

spec fn overlap(a: Int, b: Int, c: Int, d: Int) -> Bool {
  min(a, b) <= max(c, d) and min(c, d) <= max(a, b)
}

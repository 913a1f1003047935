// Every road that the page holds, and the open party's cake. They share one record with that
// party's index, so that no handler can put a road or a candle in the wrong town.
import ./art/hand { Hand }
import ./art/sketch { Point }
import ./art/tracing
import ./rules/parties { parties }
import ./rules/party { Party }
import ./rules/road { Refusal, Road }
import ./rules/town { Heading }

const max_undo_steps = 100

// A drag that's under way. It keeps the road as it was, so that Undo takes back the whole drag.
pub data Stroke { pointer: Int, hand: Hand, before: Road }

pub type Sketchbook {
  pub readonly party_index: Int,
  pub readonly road: Road,
  added_candles: Int = 0,
  pub readonly has_new_candle: Bool = false,  // Nothing has been done since it was added.
  pub readonly refusal: Refusal? = none,
  pub readonly stroke: Stroke? = none,
  earlier_roads: List<Road> = [],
  roads_elsewhere: Map<Int, Road> = Map(),
}
  claim belongs_to(@road, @party_index)
  claim if @stroke is some(held) { belongs_to(held.before, @party_index) }
  claim every road in @earlier_roads { belongs_to(road, @party_index) }
  claim every index, road in @roads_elsewhere { belongs_to(road, index) }

  // The cake is never smaller than it first was, and never grows past the town's biggest blast.
  claim @added_candles >= 0
  claim if @added_candles > 0 {
    parties[@party_index].birthday.candles + @added_candles <= parties[@party_index].most_breath
  }
  claim every method except [add_candle, open_party] { @added_candles == old @added_candles }

spec fn belongs_to(road: Road, party_index: Int) -> Bool {
  0 <= party_index < parties.size and identical(road.town, parties[party_index].town)
}

spec fn holds(book: Sketchbook, party_index: Int, road: Road) -> Bool {
  if party_index == book.party_index {
    identical(book.road, road)
  } else {
    book.roads_elsewhere.get(party_index) is some(kept) and identical(kept, road)
  }
}

pub fn Sketchbook.new(party_index: Int, saved: Str = "") -> Sketchbook {
  claim result.added_candles == 0

  Sketchbook { party_index, road: redraw(party_index, saved) }
}

// The open party, with its cake as it is now.
pub fn Sketchbook.party(self) -> Party {
  claim result.birthday.candles == parties[@party_index].birthday.candles + @added_candles
  claim result.place == parties[@party_index].place

  first = parties[@party_index]
  first.with_candles(first.birthday.candles + @added_candles)
}

pub fn Sketchbook.can_add_candle(self) -> Bool {
  claim result == (@party().birthday.candles < parties[@party_index].most_breath)

  parties[@party_index].allows_candles(@party().birthday.candles + 1)
}

pub fn Sketchbook.add_candle(edit self) {
  require @can_add_candle()
  claim @added_candles == old @added_candles + 1 and @party_index == old @party_index
  claim identical(@road, old @road) and identical(@roads_elsewhere, old @roads_elsewhere)

  @settle()
  @added_candles += 1
  @has_new_candle = true
}

// Saved directions may not fit, if the town has changed since or they were edited by hand.
fn redraw(party_index: Int, saved: Str) -> Road {
  town = parties[party_index].town
  Road.following(town, saved) else Road(town)
}

// Each town keeps its road while another is open. The saved directions are for its first visit.
pub fn Sketchbook.open_party(edit self, index: Int, saved: Str = "") {
  claim @party_index == index and @added_candles == 0
  claim holds(self, old @party_index, old @road)
  claim every other, road in old @roads_elsewhere {
    other == old @party_index or holds(self, other, road)
  }

  @settle()
  @earlier_roads.clear()
  @roads_elsewhere[@party_index] = @road
  @party_index = index
  @added_candles = 0
  @road = @roads_elsewhere.swap_remove(index) else redraw(index, saved)
}

pub fn Sketchbook.begin_stroke(edit self, pointer: Int, hand: Hand) {
  @settle()
  @stroke = Stroke { pointer, hand, before: @road }
  @refusal = tracing.press(edit @road, hand.tip)
}

pub fn Sketchbook.move_stroke(edit self, to: Point) {
  held = @stroke else return
  (end, hand) = (@road.end(), held.hand.moved_to(to))
  refused = tracing.drag(edit @road, held.hand.tip, hand.tip)
  if refused is not none or @road.end() != end { @refusal = refused }
  @stroke = Stroke { ..held, hand }
}

pub fn Sketchbook.end_stroke(edit self) {
  held = @stroke.take() else return
  if held.before != @road { @remember(held.before) }
}

// Whatever is done to the road first ends any drag that's under way.
pub fn Sketchbook.settle(edit self) {
  @end_stroke()
  @refusal = none
  @has_new_candle = false
}

pub fn Sketchbook.step(edit self, heading: Heading) {
  @settle()
  before = @road
  next = before.end().toward(heading)
  if next == before.before_end() { @road.cut_back_to(next) } else { @refusal = @road.extend(next) }

  if @refusal is none { @remember(before) }
}

pub fn Sketchbook.rub_out(edit self) {
  @settle()
  before = replace(edit @road, Road(parties[@party_index].town))
  if before.is_begun() { @remember(before) }
}

pub fn Sketchbook.can_undo(self) -> Bool { not @earlier_roads.is_empty() }

pub fn Sketchbook.take_back(edit self) {
  @settle()
  if @earlier_roads.pop() is some(road) { @road = road }
}

fn Sketchbook.remember(edit self, take road: Road) {
  proved require belongs_to(road, @party_index)

  @earlier_roads.push(road)
  if @earlier_roads.size > max_undo_steps { _ = @earlier_roads.remove(0) }
}

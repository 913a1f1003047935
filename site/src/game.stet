// Which party is open, and the road that's being drawn for it. Whatever is done to the road first
// ends any show.
import ./art/hand { Hand }
import ./art/sketch { Point }
import ./last_surprise
import ./progress
import ./rules/numbering { next_town, next_waiting, party_index_of, surprise_at }
import ./rules/road { Road }
import ./rules/town { Heading }
import ./saved_roads
import ./show
import ./sketchbook { Sketchbook }

var book = open_book(progress.first_waiting else 0)
var hints_given = 0

pub live party_index = @book.party_index
pub live party = @book.party()
pub live surprise = surprise_at(@party_index)
pub live road = @book.road
pub live refusal = @book.refusal
pub live crayon_at = @book.stroke?.hand.tip
pub live has_new_candle = @book.has_new_candle
pub live can_add_candle = @book.can_add_candle()
pub live can_undo = @book.can_undo()
pub live hint: Road? = if @hints_given > 0 { @party.hint(@hints_given) } else { none }
pub live can_hint = @hint?.end() != @party.town.cake

fn open_book(index: Int) -> Sketchbook { Sketchbook(index, saved: saved_roads.directions(index)) }

// A road is saved only as it changes, so a tab that just looks can't replace another's drawing.
fn change_road(change: fn(edit Sketchbook)) {
  before = copy @book.road.corners
  change(edit @book)
  if @book.road.corners != before { saved_roads.save(@book) }
}

pub fn open_party(index: Int) {
  if index == @party_index { return }
  show.close()
  @hints_given = 0
  @book.open_party(index, saved: saved_roads.directions(index))
  if surprise_at(index) is some(opened) { last_surprise.save(opened) }
}

fn behind_ninth_flag() -> Int { party_index_of(last_surprise.number) }

// A surprise party that's open stays open, even if another tab has moved on to a different one.
pub fn open_surprises() {
  if @surprise is none { open_party(behind_ninth_flag()) }
}

// Where Next party leads after a win. That's nowhere from a surprise party, once they're all won.
pub fn next_party() -> Int? {
  if @surprise is some(number) {
    return party_index_of(try next_waiting(number, progress.waiting_surprises))
  }

  next_town(@party_index, progress.first_waiting) else behind_ninth_flag()
}

pub fn begin_stroke(pointer: Int, at: Point) {
  // A second finger doesn't take the crayon from the first.
  if @book.stroke is some(held) and held.pointer != pointer { return }

  // Closing the show brings the arrows back, but the player can only have aimed at one that was
  // already there. So this comes first.
  hand = Hand.pressing(@book.road, at, shows_arrows: show.act == :drawing)
  show.close()
  change_road(it => it.begin_stroke(pointer, hand))
}

pub fn move_stroke(pointer: Int, to: Point) {
  if @book.stroke?.pointer == pointer { change_road(it => it.move_stroke(to)) }
}

pub fn end_stroke(pointer: Int) {
  if @book.stroke?.pointer == pointer { @book.end_stroke() }
}

// Ends any show or drag that's under way.
pub fn settle() {
  show.close()
  @book.settle()
}

pub fn step(heading: Heading) {
  show.close()
  change_road(it => it.step(heading))
}

pub fn rub_out() {
  show.close()
  change_road(it => it.rub_out())
}

pub fn give_hint() {
  settle()
  if @can_hint { @hints_given += 1 }
}

pub fn add_candle() {
  // So it can't take away a win, a star or a saved road.
  claim never uses Storage.set

  show.close()
  @hints_given = 0
  @book.add_candle()
}

pub fn take_back() {
  show.close()
  change_road(it => it.take_back())
}

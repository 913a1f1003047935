// Which party is open, and the road that's being drawn for it.
import extra/undo
import ./art/sketch { Point }
import ./art/tracing
import ./progress
import ./rules/parties { parties }
import ./rules/road { Refusal, Road }
import ./rules/town { Heading }
import ./show

// A drag that's under way. It keeps the road as it was, so that Undo takes back the whole drag.
data Stroke { pointer: Int, at: Point, before: Road }

pub var party_number: Int = progress.first_waiting else 0
pub live party = parties[@party_number]
pub var route = Road(@party.town)
pub var refusal: Refusal? = none

var roads_elsewhere = Map<Int, Road>()
var hints_given = 0
var stroke: Stroke? = none
var history = undo.History<Road>.new(max_steps: 100)

pub live crayon_at = @stroke?.at
pub live can_undo = @history.can_undo()
pub live hint: Road? = if @hints_given > 0 { @party.hint(@hints_given) } else { none }
pub live can_hint = @hint?.end() != @party.town.cake

// Each town keeps its road while another is open.
pub fn open_party(number: Int) {
  if number == @party_number { return }
  settle()
  @history.clear()
  @hints_given = 0
  @roads_elsewhere[@party_number] = @route
  @party_number = number
  @route = @roads_elsewhere.swap_remove(number) else Road(@party.town)
}

pub fn begin_stroke(pointer: Int, at: Point) {
  // A second finger doesn't take the crayon from the first.
  if @stroke is some(held) and held.pointer != pointer { return }
  settle()
  @stroke = Stroke { pointer, at, before: @route }
  @refusal = tracing.press(edit @route, at)
}

pub fn move_stroke(pointer: Int, to: Point) {
  held = @stroke else return
  if held.pointer != pointer { return }
  end = @route.end()
  refused = tracing.drag(edit @route, held.at, to)
  if refused is not none or @route.end() != end { @refusal = refused }
  @stroke = Stroke { ..held, at: to }
}

pub fn end_stroke(pointer: Int) {
  if @stroke?.pointer == pointer { put_crayon_down() }
}

fn put_crayon_down() {
  held = @stroke.take() else return
  if held.before != @route { @history.record(held.before) }
}

// Whatever is done to the road first ends any show or drag that's under way.
pub fn settle() {
  show.close()
  put_crayon_down()
  @refusal = none
}

pub fn step(heading: Heading) {
  settle()
  before = @route
  next = before.end().toward(heading)
  if next == before.before_end() {
    @route.cut_back_to(next)
  } else {
    @refusal = @route.extend(next)
  }

  if @refusal is none { @history.record(before) }
}

pub fn rub_out() {
  settle()
  if @route.is_begun() { @history.record(@route) }
  @route = Road(@party.town)
}

pub fn give_hint() {
  settle()
  if @can_hint { @hints_given += 1 }
}

pub fn take_back() {
  settle()
  @history.undo(edit @route)
}

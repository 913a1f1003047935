// Plays a parade out in time. The rules have already decided all that happens in it.
import ./game
import ./progress
import ./rules/blasts { Blast }
import ./rules/parade { Effect, breath_after }
import ./sound

const seconds_a_street = 0.36
const pause_at_booth = 1s

pub type Act = drawing | walking | at_booth | hush | ahem | speaking | over

pub var act = Act.drawing
pub var distance = 0.0  // This counts streets from the start.
var stops_passed = 0

// The road can't change during a show, since game.stet ends the show first.
pub live outcome = parade.march(game.party.birthday, game.road)
pub live is_won = @outcome.ending == :blast
pub live passed: List<parade.Stop> = @outcome.stops[..@stops_passed]
pub live breath = breath_after(@passed)
pub live is_playing = @act is not :drawing | :over
live is_heard = @outcome.stops.last()?.effect == :heard
pub live is_close_up = @is_heard and @act is :hush | :ahem | :speaking | :over

live last_distance = @outcome.streets_walked(game.road)
pub live ends_at_cake = game.road.corners[@last_distance] == game.road.town.cake

pub fn start() {
  if @is_playing or not game.road.is_begun() { return }
  game.settle()
  play()
}

pub fn skip_to_end() {
  if not @is_playing { return }
  play.stop()
  finish()
}

pub fn close() {
  play.stop()
  @act = :drawing
  @distance = 0.0
  @stops_passed = 0
}

live beat = @distance.ceil().to_int_clamped()

task beat_drum {
  run while @act == :walking
  restart on @beat

  if @distance < F64(@beat) { sound.drum(@beat) }
}

action play() {
  restart if running

  for stop in copy @outcome.stops {
    await walk_to(stop.distance)
    @stops_passed += 1
    @act = :at_booth
    react_to(stop.effect)
    await sleep(pause_at_booth)
  }

  await walk_to(@last_distance)
  if @is_heard { await speak() }
  finish()
}

fn walk_to(goal: Int) {
  if @distance == F64(goal) { return }
  @act = :walking
  var last_frame = await Window.next_frame()
  while @distance < F64(goal) {
    now = await Window.next_frame()

    // A hidden tab gets no frames, so a long gap counts as a short one.
    seconds = min(now - last_frame, 250.0) / 1000.0
    @distance = min(@distance + seconds / seconds_a_street, F64(goal))
    last_frame = now
  }
}

fn react_to(effect: Effect) {
  match effect {
    :breath => sound.breathe_in(@breath)
    :repeat => sound.shrug()
    :heard => sound.gasp()
    :nonsense => sound.groan()
  }
}

fn speak() {
  @act = :hush
  await sleep(1200ms)
  @act = :ahem
  sound.ahem()
  await sleep(1300ms)
  @act = :speaking
  announce_ending()
  await sleep(1800ms)
}

// A blast counts from the moment that it goes off, even if the show is stopped just afterward.
fn announce_ending() {
  word = @outcome.stops.last()?.word else return
  if Blast.along(game.party, game.road) is some(blast) {
    progress.record(blast)
    sound.blast(word)
  } else if @is_heard {
    sound.mumble(word)
  }
}

fn finish() {
  if @act != :speaking { announce_ending() }
  @distance = F64(@last_distance)
  @stops_passed = @outcome.stops.size
  @act = :over
}

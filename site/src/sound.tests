import test_tabs { open_tab, wait }
import ./helpers { draw, march_to_end, to_keel, to_kit }

// Its noises never die away by themselves.
type FakeSpeaker { sounding: List<Noise> = [] }

FakeSpeaker is Speaker {
  fn play(edit self, noise: Noise) { @sounding.push(noise) }

  fn hush(edit self) { @sounding.clear() }
}

with test_tabs, Speaker = FakeSpeaker {}

test "a blast shouts its word, and one that comes too early is mumbled" {
  (directions, speech) =
    each((to_kit, Noise.speech("KIT", 1.0, 0.6)), (to_keel, Noise.speech("KEEL", 0.3, 1.8)))

  march_to_end(open_tab("/"), directions)
  expect Speaker.sounding.filter(noise => noise is :speech(_, _, _)) == [speech]
}

test "Mute cuts off a blast that has just begun" {
  tab = open_tab("/")
  march_to_end(tab, to_kit)
  expect not Speaker.sounding.is_empty()
  tab.click("Mute")
  expect Speaker.sounding.is_empty()
}

test "nothing sounds from the moment of Mute until it's let go, in any parade and from any tab" {
  set_time_limit(120s)
  (tab, other) = (open_tab("/"), open_tab("/"))
  muter = if each(true, false) { tab } else { other }
  tab.set_frame_rate(4)

  // Between them, these roads make every noise.
  draw(tab, each(to_kit, to_keel, "NEESESWS"))
  tab.click("March!")
  wait(each(1s, 4s, 25s))
  expect not Speaker.sounding.is_empty()

  muter.click("Mute")
  expect Speaker.sounding.is_empty()
  wait(25s)
  expect tab.is_visible("Change the road") and Speaker.sounding.is_empty()

  muter.click("Mute")
  tab.press("m")
  wait(1s)
  expect not Speaker.sounding.is_empty()
}

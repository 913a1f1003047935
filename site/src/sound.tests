import test_tabs { open_tab }
import ./helpers { march_to_end, to_keel, to_kit }

// Its noises never die away by themselves.
type FakeSpeaker { sounding: List<Noise> = [] }

FakeSpeaker is Speaker {
  fn play(edit self, noise: Noise) { @sounding.push(noise) }
}

with test_tabs, Speaker = FakeSpeaker {}

test "a blast shouts its word, and one that comes too early is mumbled" {
  (directions, speech) =
    each((to_kit, Noise.speech("KIT", 1.0, 0.6)), (to_keel, Noise.speech("KEEL", 0.3, 1.8)))

  march_to_end(open_tab("/"), directions)
  expect Speaker.sounding.filter(noise => noise is :speech(_, _, _)) == [speech]
}

test "Mute cuts off a blast that has just begun" {
  tab = open_tab("/")
  march_to_end(tab, to_kit)
  expect not Speaker.sounding.is_empty()
  tab.click("Mute")
  expect Speaker.sounding.is_empty()
}

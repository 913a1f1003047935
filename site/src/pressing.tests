// What's pressed is what the player gets, by finger or by mouse, in any window.
import test_tabs { css, open_tab, role, wait }
import ./helpers { draw, ninth_flag, open_touch_screen }
import ./rules/parties { eight_towns }

with test_tabs

test "a tap on any control does all that a click does, and leaves the keys doing the same" {
  set_time_limit(240s)
  (width, height) = each((320, 568), (844, 390), (1024, 768))
  (by_finger, by_mouse) = (open_touch_screen(width, height), open_tab("/", browser: "desk"))
  by_mouse.resize(width, height)
  for tab in [by_finger, by_mouse] { tab.set_frame_rate(5) }

  // Each control comes with what the arrow keys then try to draw.
  var tour: List<(Text, Text)> = [
    (role(:tab, ninth_flag), "E"),
    ("Choose a party", ""), ("Close", ""), ("Choose a party", ""), (css("#choice-84"), "E"),
    ("How to play", ""), ("To the party", ""), ("Mute", ""),
  ]

  for party in eight_towns { tour.push((role(:tab, party.place), "E")) }
  tour += [
    (role(:tab, "Crumb Common"), "S"), ("Hint", "S"), ("Undo", ""),
    ("Rub out", eight_towns[1].solution), ("March!", ""), ("Stop", ""),
  ]

  for closing in ["Change the road", "Next party"] {
    tour += [("March!", ""), ("Skip ahead", ""), (closing, "")]
  }

  for (control, directions) in tour {
    // Any sooner, and a tap on the button that took another's place is dropped as a double tap.
    wait(600ms)
    by_finger.tap(control)
    by_mouse.click(control)
    for tab in [by_finger, by_mouse] { draw(tab, directions) }
    expect by_finger.texts(css("h2")) == by_mouse.texts(css("h2"))
    expect by_finger.texts(css("button")) == by_mouse.texts(css("button"))
    expect by_finger.stored(:local, "roads") == by_mouse.stored(:local, "roads")
  }
}

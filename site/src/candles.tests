// "One more candle", as a player meets it.
import test_tabs { BrowserTab, css, open_tab, role }
import ./helpers {
  caption, choose, five_breaths, is_in_window, long_road_in_113, march_to_end, ninth_flag,
  open_surprise, open_touch_screen, path_of, road_drawn, seven_breaths, six_breaths, surprise_shown,
  tally, to_kit, win_by_hints,
}
import ./rules/parties { surprises }

with test_tabs

const one_more = "One more candle"

fn win_crumb_common(directions: Str) -> BrowserTab {
  tab = open_tab("/")
  tab.click(role(:tab, "Crumb Common"))
  march_to_end(tab, directions)
  tab
}

fn open_with_six_candles() -> BrowserTab {
  tab = win_crumb_common(five_breaths)
  tab.click(one_more)
  tab
}

fn march_instead(tab: BrowserTab, directions: Str) {
  tab.click("Rub out")
  march_to_end(tab, directions)
}

fn buttons(tab: BrowserTab) -> List<Text> { tab.texts(css(".controls button")) }

// The map's cake and the invitation both have this many.
fn expect_candles(tab: BrowserTab, candles: Int) {
  expect tab.count(css("#map .candle")) == candles and tab.count(css("#map .flame")) == candles
  expect tab.has_text(css("#goal"), "Make {candles} new words")
  expect tab.texts(css("#breath")) == ["0 of {candles} breaths"]
  expect tab.count(css(".balloon")) - tab.count(css(".balloon.spare")) == candles
}

test "after a blast, One more candle lights a bigger cake and keeps the road" {
  set_time_limit(120s)
  tab = win_crumb_common(five_breaths)
  expect buttons(tab) == ["Change the road", one_more, "Next party"]
  expect tab.is_focused("Next party")
  tab.click(one_more)
  expect caption(tab) == "Another birthday! The cake has 6 candles now."
  expect road_drawn(tab) == five_breaths
  expect_candles(tab, 6)
  expect tab.count(css(".balloon")) == 7 and tab.count(css(".balloon.spare")) == 1
}

test "the road that won before speaks too early for the bigger cake, and its win stays" {
  set_time_limit(120s)
  tab = open_with_six_candles()
  march_to_end(tab, "")
  expect caption(tab) == "The B spoke too early, with 5 breaths for 6 candles. One candle wobbles."
  expect buttons(tab) == ["Change the road"] and tab.count(css("#finale .flame")) == 6
  expect tab.is_visible(role(:tab, "Crumb Common, won"))
}

test "a blast on the bigger cake is saved, and offers another candle" {
  set_time_limit(120s)
  tab = open_with_six_candles()
  march_instead(tab, six_breaths)
  expect caption(tab) == "LIMBO! With 6 breaths, the B blows out all 6 candles. Find 7 for a star."
  expect tab.count(css("#finale .candle")) == 6 and tab.count(css("#finale .smoke")) == 6
  expect tab.count(css(".flame")) == 0
  expect tab.stored(:local, "blasts") == `{"breath_by_place":{"Crumb Common":6}}`
  tab.click(one_more)
  expect caption(tab) == "Another birthday! The cake has 7 candles now."
  expect_candles(tab, 7)
}

test "a star on the bigger cake outlasts a reload, and the added candle doesn't" {
  set_time_limit(120s)
  tab = open_with_six_candles()
  march_instead(tab, seven_breaths)
  expect caption(tab) == "LIMBO! With 7 breaths, the B blows out all 6 candles. A star!"
  tab.reload()
  tab.click(role(:tab, "Crumb Common, won with a star"))
  expect_candles(tab, 5)
  march_to_end(tab, "")
  expect caption(tab) == "LIMBO! With 7 breaths, the B blows out all 5 candles. A star!"
}

test "a cake grows by just one, which Undo and Rub out leave, and changing towns takes back" {
  set_time_limit(120s)
  tab = win_crumb_common(seven_breaths)
  tab.click(one_more)
  road = path_of(tab, ".road")
  expect_candles(tab, 6)
  tab.click("Rub out")
  expect_candles(tab, 6)
  tab.click("Undo")
  expect path_of(tab, ".road") == road
  expect_candles(tab, 6)
  tab.click(role(:tab, "Gnome Green"))
  expect_candles(tab, 6)
  tab.click(role(:tab, "Crumb Common, won with a star"))
  expect path_of(tab, ".road") == road
  expect_candles(tab, 5)
}

test "a surprise party's cake grows too, but only after a blast" {
  set_time_limit(120s)
  tab = open_surprise(3)
  march_to_end(tab, "NENEEE")
  expect caption(tab) == "The E spoke too early, with 2 breaths for 4 candles. One candle wobbles."
  expect buttons(tab) == ["Change the road"]
  tab.press("r")
  march_to_end(tab, "NENEESWSEEN")
  tab.click(one_more)
  expect_candles(tab, 5)
  expect tally(tab) == "1 win and 0 stars"
  choose(tab, 8)
  expect_candles(tab, 4)
}

test "the ninth flag leaves an open surprise party's bigger cake, and a reload takes it back" {
  set_time_limit(120s)
  tab = open_surprise(3)
  march_to_end(tab, "NENEESWSEEN")
  for target in [one_more, ninth_flag] { tab.click(target) }
  expect caption(tab) == "Another birthday! The cake has 5 candles now."
  expect_candles(tab, 5)
  tab.reload()
  expect tab.texts(css("h2")) == ["Little Knocking"]
  tab.click(ninth_flag)
  expect surprise_shown(tab) == 3
  expect_candles(tab, 4)
}

test "a grand party's cake grows to 11, and Next party then opens the next number" {
  set_time_limit(120s)
  tab = open_surprise(113)
  march_to_end(tab, "SEESEEEENWWWNNWWNEEEEES")
  for candles in 9..=11 {
    if candles > 9 {
      tab.click(one_more)
      march_to_end(tab, "")
    }

    expect caption(tab)
      == "DIET! With 11 breaths, the E blows out all {candles} candles. Find 12 for a star."
    expect tab.count(css("#finale .candle")) == candles and tab.is_focused("Next party")
  }

  tab.click("Next party")
  expect surprise_shown(tab) == 114
}

test "a cake never outgrows its town's biggest blast" {
  set_time_limit(120s)
  tab = win_crumb_common(seven_breaths)
  for _ in 6..=7 {
    tab.click(one_more)
    march_to_end(tab, "")
  }

  expect caption(tab) == "LIMBO! With 7 breaths, the B blows out all 7 candles. A star!"
  expect buttons(tab) == ["Change the road", "Next party"]

  tab.click(role(:tab, "Little Knocking"))
  march_to_end(tab, to_kit)
  expect caption(tab) == "KIT! With 4 breaths, the K blows out all 4 candles. A star!"
  expect buttons(tab) == ["Change the road", "Next party"]
}

test "no other ending offers a candle, even in a town that's been won" {
  set_time_limit(120s)
  tab = win_crumb_common(five_breaths)
  for (directions, ending) in [
    ("EESSSENNNEESWSSE", "must speak at the last booth"),
    ("SSSEEE", "sit down"),
    ("SEEESSENE", "still silent"),
    ("EE", "run out of road"),
  ] {
    tab.press("r")
    march_to_end(tab, directions)
    expect caption(tab).contains(ending) and buttons(tab) == ["Change the road"]
  }
}

test "a new candle clears the blue dots, and hints start again from the first booth" {
  set_time_limit(120s)
  tab = open_tab("/")
  tab.click(role(:tab, "Crumb Common"))
  for _ in 0..3 { tab.press("h") }
  expect tab.count(css(".hint")) == 1
  march_to_end(tab, five_breaths)
  tab.click(one_more)
  expect tab.count(css(".hint")) == 0
  tab.click("Hint")
  expect caption(tab) == "Psst. The blue dots lead to JAMB."
}

test "following every hint blows out the bigger cake" {
  set_time_limit(120s)
  tab = open_with_six_candles()
  tab.click("Rub out")
  win_by_hints(tab, seven_breaths)
  expect caption(tab) == "LIMBO! With 7 breaths, the B blows out all 6 candles. A star!"
}

test "the birthday's caption stays until the player does something to the road" {
  set_time_limit(120s)
  (keys, after) = each(
    ("down", "Keep the B silent until the last booth."),
    ("down up", "The road reaches the cake. Ready to march!"),
    ("up", "The road ends at the cake."),
    ("ctrl+z", "Keep the B silent until the last booth."),
    ("r", "Drag the crayon along the streets, through some booths, to the cake."),
    ("r ctrl+z", "The road reaches the cake. Ready to march!"),
    ("h", "Psst. The blue dots lead to JAMB."),
    ("m", "The road reaches the cake. Ready to march!"),
  )

  tab = open_with_six_candles()
  for target in ["Mute", "How to play", "To the party", role(:tab, "Crumb Common, won")] {
    tab.click(target)
  }

  expect caption(tab) == "Another birthday! The cake has 6 candles now."
  for key in keys.words() { tab.press(key) }
  if keys == "m" { tab.click("Stop") }
  expect caption(tab) == after
  expect_candles(tab, 6)
}

test "a candle belongs to its own tab, and adding it changes nothing that's saved" {
  set_time_limit(120s)
  (tab, other) = (win_crumb_common(five_breaths), open_tab("/"))
  other.click(role(:tab, "Crumb Common, won"))
  march_instead(other, seven_breaths)
  saved = tab.stored_keys(:local).map(key => tab.stored(:local, key))
  tab.click(one_more)
  expect tab.stored_keys(:local).map(key => tab.stored(:local, key)) == saved

  for it in [tab, other] { it.press("m") }
  for it in [tab, other] { it.click("Skip ahead") }
  expect caption(tab).contains("5 breaths for 6 candles")
  expect caption(other).contains("all 5 candles")
  expect tab.is_visible(role(:tab, "Crumb Common, won with a star"))
}

// The page hasn't had to scroll for them, either.
fn expect_three_buttons_in_view(tab: BrowserTab, width: Int, height: Int) {
  expect buttons(tab) == ["Change the road", one_more, "Next party"]
  expect not tab.overflows_horizontally(css("html"))
  for target in [css("h1"), css("#caption"), css(".controls button")] {
    expect is_in_window(tab, target, width, height)
  }
}

test "the caption and three buttons are in view, and the keyboard alone adds a candle" {
  set_time_limit(120s)
  (width, height) = each((390, 800), (1366, 650))
  tab = open_tab("/")
  tab.resize(width, height)
  tab.click(role(:tab, "Crumb Common"))
  march_to_end(tab, five_breaths)
  expect_three_buttons_in_view(tab, width, height)
  tab.press("shift+tab")
  expect tab.is_focused(one_more)
  tab.press("enter")
  expect caption(tab) == "Another birthday! The cake has 6 candles now."
  tab.press("down")
  expect road_drawn(tab) == five_breaths[..five_breaths.size - 1]
  expect caption(tab) == "Keep the B silent until the last booth."
}

test "on a phone, the three buttons fit under a long invitation, and a tap adds a candle" {
  set_time_limit(120s)
  tab = open_touch_screen(390, 800)
  tab.store(:local, "last_surprise", "84")
  tab.click(ninth_flag)
  party = surprises[83]
  march_to_end(tab, party.hint_directions)
  expect_three_buttons_in_view(tab, 390, 800)
  tab.tap(one_more)
  expect_candles(tab, party.birthday.candles + 1)
}

test "up to the biggest cake of all, each candle and flame stands clear of the next" {
  set_time_limit(120s)
  tab = open_surprise(113)
  march_to_end(tab, long_road_in_113)
  for candles in 10..=12 {
    tab.click(one_more)
    icing = tab.bounding_box(css(".icing"))
    for part in [".candle", ".flame"] {
      boxes = tab.bounding_boxes(css(part))
      expect boxes.size == candles
      for i, box in boxes {
        expect icing.x < box.x and box.x + box.width < icing.x + icing.width
        expect i == 0 or not box.overlaps(boxes[i - 1])
      }
    }

    march_to_end(tab, "")
  }

  expect caption(tab) == "DUET! With 12 breaths, the E blows out all 12 candles. A star!"
  expect buttons(tab) == ["Change the road", "Next party"]
}

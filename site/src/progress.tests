import test_tabs { becomes_true, css, open_blank_tab, open_tab, role, wait }
import ./helpers {
  caption, draw, five_breaths, march_to_end, road_drawn, seven_breaths, to_keel, to_kit,
}

with test_tabs

test "every party can be won on the page, one after another" {
  set_time_limit(240s)
  tab = open_tab("/")
  for i, word in ["KIT", "LIMBO", "HUGE", "WEST", "QUILT", "BUSTED", "CAFE", "KEEL"] {
    if i > 0 { tab.click("Next party") }
    candles = [4, 5, 6, 6, 7, 7, 8, 9][i]
    expect tab.count(css(".flame")) == candles and tab.is_visible("0 of {candles} breaths")
    expect tab.has_text(
      css("#goal"),
      "Make {candles} new words with a silent {Char("KBGWUTEK"[i])},",
    )
    march_to_end(tab, eight_towns[i].hint_directions)
    expect caption(tab).starts_with("{word}! With {candles} breaths,")
    expect caption(tab).contains("Everyone has been heard!") == (i == 7)
  }

  expect tab.is_visible("Next party") and tab.count(css(".waiting")) == 0
  tab.reload()
  expect tab.texts(css("h2")) == ["Little Knocking"] and tab.count(css(".waiting")) == 0
}

test "a win outlasts a reload, and a loss or a stopped parade isn't one" {
  tab = open_tab("/")
  march_to_end(tab, to_keel)
  tab.press("r")
  draw(tab, to_kit)
  tab.click("March!")
  tab.click("Stop")
  expect tab.count(css(".waiting")) == 8

  march_to_end(tab, "")
  tab.reload()
  expect tab.is_visible(role(:tab, "Little Knocking, won with a star"))
  expect tab.texts(css("h2")) == ["Crumb Common"]
}

test "only the biggest blast earns a star, and a smaller one in another tab doesn't take it away" {
  set_time_limit(120s)
  (tab, other) = (open_tab("/"), open_tab("/"))
  for it in [tab, other] { it.click(role(:tab, "Crumb Common")) }
  march_to_end(other, five_breaths)
  expect caption(other).ends_with("Find 7 for a star.") and other.count(css(".flattened")) == 0
  expect tab.is_visible(role(:tab, "Crumb Common, won"))

  other.press("m")
  march_to_end(tab, seven_breaths)
  other.click("Skip ahead")
  expect tab.is_visible("7 of 5 breaths") and tab.count(css(".flattened")) == 1
  expect other.is_visible(role(:tab, "Crumb Common, won with a star"))
}

test "leaving a town calls off its parade, and keeps its road" {
  tab = open_tab("/")
  draw(tab, "NEE")
  tab.click("March!")
  wait(1s)
  tab.click(role(:tab, "Gnome Green"))
  wait(5s)
  expect tab.name_of(css(".marchers")) == "SIGN, standing" and tab.is_disabled("Undo")

  // On the tabs these keys choose a party, and mustn't draw as well.
  tab.focus(role(:tab, "Gnome Green"))
  draw(tab, "WW")
  expect road_drawn(tab) == "NEE"
}

test "saved text that can't be read counts as a new game" {
  tab = open_blank_tab()
  tab.store(:local, "blasts", "[[")
  tab.visit("/")
  expect tab.count(css(".waiting")) == 8
}

test "a blast joins the wins that an earlier visit saved, and never lowers one" {
  (before, after) = each((3, 4), (4, 4), (9, 9))
  tab = open_blank_tab()
  tab.store(:local, "blasts", saved_text(before))
  tab.visit("/")
  tab.click(
    role(:tab, if before < 4 { "Little Knocking, won" } else { "Little Knocking, won with a star" })
  )
  march_to_end(tab, to_kit)
  expect tab.stored(:local, "blasts") == saved_text(after)
}

fn saved_text(first_breath: Int) -> Text {
  form = `{"breath_by_place":{"Little Knocking":N,"Mute Lane":8,"Old Town":2}}`
  form.replace("N", "{first_breath}")
}

test "no other ending saves anything" {
  (directions, ending) = each(
    (to_keel, "spoke too early"),
    ("NEEEESSWWSE", "must speak at the last booth"),
    ("SSEEEE", "sit down"),
    ("NEEEESSWSE", "still silent in KNIT"),
    ("NEES", "run out of road"),
  )

  tab = open_tab("/")
  march_to_end(tab, directions)
  expect caption(tab).contains(ending) and tab.stored(:local, "blasts") is none
}

test "a blast is saved for its own town as it goes off, and not at the ahem" {
  set_time_limit(120s)
  (moment, expected) = each(
    ("The K would like a word.", ""),
    ("KIT! With 4 breaths", `{"breath_by_place":{"Little Knocking":4}}`),
  )

  tab = open_tab("/")
  tab.set_frame_rate(5)
  tab.click("Mute")
  draw(tab, to_kit)
  tab.click("March!")
  expect becomes_true(20s, () => caption(tab).starts_with(moment))
  tab.click(role(:tab, "Gnome Green"))
  wait(5s)
  expect (tab.stored(:local, "blasts") else "") == expected
}

import test_tabs { css, open_tab, role, wait }
import ./helpers {
  caption, choose, draw, is_in_window, map, march_to_end, open_surprise, path_of, point_at_corner,
  road_drawn, stands_on, to_keel, to_kit,
}
import ./rules/eight_towns { eight_towns }
import ./rules/parties { surprises }

with test_tabs

test "the first town has its six booths, and a cake with four candles" {
  tab = open_tab("/")
  expect tab.count(css(".booth")) == 6 and tab.count(css("#map .flame")) == 4
  expect tab.is_visible(role(:img, "Swaps the last E for W"))
  expect tab.is_visible(role(:img, "Adds L at the end"))
  expect tab.is_visible(role(:img, "Drops the last N"))
}

test "each booth stands on its own corner, with a sign that says what it does" {
  tab = open_tab("/")
  booths = [
    ("Swaps the last E for W", "E→W", 1, 0),
    ("Swaps the last E for O", "E→O", 3, 0),
    ("Swaps the last W for T", "W→T", 4, 1),
    ("Swaps the last O for I", "O→I", 3, 2),
    ("Adds L at the end", "…+L", 1, 2),
    ("Drops the last N", "−N", 2, 3),
  ]

  for (label, sign, column, row) in booths {
    booth = "[aria-label='{label}']"
    expect stands_on(tab, booth, column, row)
    expect tab.attribute(css("{booth} .lettering"), "data-text") == sign
  }
}

test "KNEE waits at the start" {
  tab = open_tab("/")
  expect tab.is_visible(role(:img, "KNEE, standing")) and tab.count(css("#map .marcher")) == 4
  expect stands_on(tab, ".start", 0, 1)
}

test "each hint dots the way to one more booth, and hints stay in their own town" {
  tab = open_tab("/")
  tab.click("Hint")
  expect road_drawn(tab, selector: ".hint") == "NE" and road_drawn(tab) == ""
  expect caption(tab) == "Psst. The blue dots lead to KNEW."
  draw(tab, "NE")
  expect caption(tab) == "Keep the K silent until the last booth."

  for _ in 0..6 { tab.press("h") }
  expect road_drawn(tab, selector: ".hint") == to_kit
  expect caption(tab) == "Psst. The blue dots lead to KIT." and tab.is_disabled("Hint")
  tab.click(role(:tab, "Crumb Common"))
  expect tab.count(css(".hint")) == 0 and tab.is_enabled("Hint")
}

test "a refused step keeps the blue dots, and takes the hint's caption until the next step" {
  tab = open_tab("/")
  for key in ["h", "left"] { tab.press(key) }
  expect road_drawn(tab, selector: ".hint") == "NE"
  expect caption(tab) == "The road keeps to the streets. Follow a red arrow."
  tab.press("down")
  expect caption(tab) == "Psst. The blue dots lead to KNEW."
}

test "a hint after a parade brings the map back, with its road" {
  tab = open_tab("/")
  march_to_end(tab, to_keel)
  expect caption(tab).starts_with("The K spoke too early") and tab.count(map) == 0
  tab.press("h")
  expect road_drawn(tab) == to_keel and tab.is_visible("0 of 4 breaths")
  expect caption(tab) == "Psst. The blue dots lead to KNEW."
}

test "each town's first hint leads from its own start to a word of its own" {
  tab = open_tab("/")
  for (place, word) in [
    ("Crumb Common", "LAMBS"), ("Gnome Green", "SIGH"), ("Wren's Wreck", "WRITE"),
    ("Biscuit Bay", "GUILE"), ("Whistle Stop", "HUSTLER"), ("Mute Lane", "BAKE"),
    ("Great Knocking", "KNOT"), ("Little Knocking", "KNEW"),
  ] {
    tab.click(role(:tab, place))
    tab.click("Hint")
    start = path_of(tab, ".road")
    expect path_of(tab, ".hint").starts_with("{start} Q")
    expect caption(tab) == "Psst. The blue dots lead to {word}."
  }
}

test "every kind of booth has a sign and a label that say what it does" {
  tab = open_tab("/")
  tab.click("How to play")
  for i, (label, sign, example) in [
    ("Swaps the last P for T", "P→T", "POP → POT"),
    ("Drops the last L", "−L", "CLAP → CAP"),
    ("Adds Y at the end", "…+Y", "PART → PARTY"),
    ("Adds C at the front", "C+…", "HAT → CHAT"),
    ("Adds N after A", "A+N", "BAG → BANG"),
  ] {
    figure = "figure:nth-child({i + 1})"
    expect tab.name_of(css("{figure} .booth")) == label
    expect tab.attribute(css("{figure} .lettering"), "data-text") == sign
    expect tab.texts(css("{figure} figcaption")) == [example]
  }
}

test "the help shows each kind of booth, and keys don't draw behind it" {
  tab = open_tab("/")
  tab.click("How to play")
  expect tab.texts(css("figcaption"))
    == ["POP → POT", "CLAP → CAP", "PART → PARTY", "HAT → CHAT", "BAG → BANG"]
  draw(tab, "N")
  tab.click("To the party")
  draw(tab, "S")
  expect road_drawn(tab) == "S"
}

test "a booth has a tooltip in the help, and none on the map" {
  set_time_limit(120s)
  tab = open_tab("/")
  draw(tab, "NE")

  // The first of these booths is on the road, and the second isn't.
  for column in [1, 3] {
    point_at_corner(tab, column, 0)
    wait(1s)
    expect not tab.is_visible(role(:tooltip))
  }

  tab.click("How to play")
  tab.hover(role(:img, "Drops the last L"))
  wait(1s)
  expect tab.texts(role(:tooltip)) == ["Drops the last L"]
}

test "muting outlasts a reload" {
  tab = open_tab("/")
  expect tab.attribute("Mute", "aria-pressed") == "false"
  tab.click("Mute")
  tab.reload()
  expect tab.attribute("Mute", "aria-pressed") == "true"
}

test "the picture and the March button fit on a laptop's screen, and on a phone's" {
  set_time_limit(120s)
  (width, height) = each((1280, 720), (1366, 650), (375, 780))
  tab = open_tab("/")
  tab.resize(width, height)
  tab.click(role(:tab, "Great Knocking"))
  draw(tab, "SSEENNEEESSSWNWSWWWSEEEEEENNNN")
  expect not tab.overflows_horizontally(css("html"))
  for target in [css("h1"), "March!"] { expect is_in_window(tab, target, width, height) }
}

test "in every town, the buttons stay right under the picture as the notebook fills" {
  set_time_limit(120s)
  (width, height) = each((960, 600), (1366, 650), (1920, 1080), (375, 780))
  tab = open_tab("/")
  tab.resize(width, height)
  for party in eight_towns {
    tab.click(role(:tab, party.place))
    draw(tab, party.hint_directions)
    (picture, controls) = (tab.bounding_box(css("#stage")), tab.bounding_box(css(".controls")))
    expect controls.y.is_near(picture.y + picture.height + 12.0, 1.0)
  }
}

test "a long word waits clear of the next street along" {
  set_time_limit(120s)
  tab = open_surprise(112)
  (picture, marchers) = (tab.bounding_box(map), tab.bounding_box(css(".marchers")))

  // That street is 225 from the left of a picture that's 1000 wide.
  expect tab.name_of(css(".marchers")) == "HUSTLER, standing"
  expect marchers.x + marchers.width < picture.x + picture.width * 0.22
}

test "with a grand party's star road drawn, the caption and March are in view" {
  set_time_limit(120s)
  (width, height) = each((1366, 650), (390, 800))
  tab = open_surprise(1)
  tab.resize(width, height)

  // Number 84 has one of the longest invitations, and 105 one of the longest names.
  for number in [84, 105, 120] {
    choose(tab, number)
    draw(tab, surprises[number - 1].star_directions)
    expect not tab.overflows_horizontally(css("html")) and not tab.overflows_horizontally(css("h2"))
    for target in [css("#caption"), "March!"] { expect is_in_window(tab, target, width, height) }
  }
}

test "random play never breaks a surprise party" {
  set_time_limit(120s)
  open_surprise(120).run_random_steps(60)
}

test "random play never breaks the page" {
  set_time_limit(120s)
  open_tab("/").run_random_steps(60)
}

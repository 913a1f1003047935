import test_tabs { BrowserTab, css, open_tab, role, wait }
import ../helpers {
  caption, choose, draw, is_in_window, march_to_end, ninth_flag, open_surprise, open_touch_screen,
  path_of, road_drawn, surprise_shown, tally,
}
import ../rules/parties { surprises }
import ../story

with test_tabs

test "all 120 are shown by size, each with its number, its letter and how it stands" {
  tab = open_surprise(1)
  expect tally(tab) == "0 wins and 0 stars"

  // Numbers 1, 41 and 120 take 5, 7 and 10 breaths for a star. Mute Lane isn't a surprise party.
  wins = `{"breath_by_place":{"Knotty End":4,"Alibi Alley":7,"Journey's End":10,"Mute Lane":9}}`
  tab.store(:local, "blasts", wins)
  tab.click("Choose a party")
  expect tab.texts(css("#tally")) == ["3 wins and 2 stars"]
  for i, size in ["Small", "Middling", "Grand"] {
    expect tab.texts(css("[aria-label={size}] button"))
      == List.filled_by(40, j => "{i * 40 + j + 1}")
  }

  for (number, letter, standing, colored, stars) in [
    (1, "K", ", won", 1, 0), (2, "B", "", 0, 0), (41, "U", ", won with a star", 1, 1),
    (119, "G", "", 0, 0),
  ] {
    choice = "#choice-{number}"
    expect tab.name_of(css(choice)) == "Number {number}, {letter}{standing}"
    expect tab.attribute(css("{choice} .lettering"), "data-text") == letter
    expect tab.count(css("{choice} .won")) == colored and tab.count(css("{choice} .star")) == stars
  }
}

fn town_shown(tab: BrowserTab) -> List<Text> {
  streets = path_of(tab, ".street")
  booths = surprises[56].town.booths.values()
    .map(booth => { "{tab.count(role(:img, story.describe_booth(booth)))}" })

  [tab.screen(), streets] + booths
}

test "a number is the same party in every browser, whatever was opened before" {
  set_time_limit(120s)
  (tab, other) = (open_tab("/"), open_tab("/", browser: "other"))
  for it in [tab, other] { it.click(ninth_flag) }
  choose(tab, 57)
  for number in [3, 120, 57] { choose(other, number) }
  expect town_shown(tab) == town_shown(other) and tab.texts(css("h2")) == ["Woolly Wold"]
  expect other.name_of(css(".marchers")) == "LAMB, standing" and other.count(css(".flame")) == 6
}

test "a win and then a star are counted once, and a smaller blast takes neither away" {
  set_time_limit(120s)
  (tab, party) = (open_surprise(41), surprises[40])
  march_to_end(tab, party.hint_directions)
  expect caption(tab) == "QUILT! With 6 breaths, the U blows out all 6 candles. Find 7 for a star."
  expect tally(tab) == "1 win and 0 stars"
  for directions in [party.star_directions, party.hint_directions] {
    tab.press("r")
    march_to_end(tab, directions)
    expect caption(tab).contains("blows out") and tally(tab) == "1 win and 1 star"
  }

  tab.reload()
  tab.click(ninth_flag)
  expect tally(tab) == "1 win and 1 star"
}

test "each number keeps its own road, and the ninth flag goes back to the last after a reload" {
  set_time_limit(120s)
  tab = open_surprise(2)
  draw(tab, surprises[1].hint_directions[..3])
  tab.click(role(:tab, "Little Knocking"))
  draw(tab, "NE")
  tab.click(ninth_flag)
  choose(tab, 81)
  draw(tab, surprises[80].hint_directions[..4])

  tab.reload()
  tab.click(ninth_flag)
  expect surprise_shown(tab) == 81 and road_drawn(tab) == surprises[80].hint_directions[..4]
  draw(tab, surprises[80].hint_directions[4..5])
  expect tab.is_enabled("Undo")
  choose(tab, 2)
  expect road_drawn(tab) == surprises[1].hint_directions[..3] and tab.is_disabled("Undo")
  choose(tab, 1)
  expect road_drawn(tab) == ""
  for (place, road) in [("Little Knocking", "NE"), ("Crumb Common", "")] {
    tab.click(role(:tab, place))
    expect road_drawn(tab) == road
  }
}

test "two tabs can play different numbers at once" {
  set_time_limit(120s)
  (tab, other) = (open_surprise(1), open_surprise(2))
  for i, it in [tab, other] { draw(it, surprises[i].hint_directions) }
  for it in [tab, other] { it.press("m") }
  tab.click(ninth_flag)
  for it in [tab, other] { it.click("Skip ahead") }
  expect surprise_shown(tab) == 1 and tally(tab) == "2 wins and 0 stars"
  choose(other, 1)
  expect road_drawn(other) == surprises[0].hint_directions
}

test "choosing another number calls off a winning parade" {
  set_time_limit(120s)
  tab = open_surprise(5)
  tab.set_frame_rate(4)
  draw(tab, surprises[4].hint_directions)
  tab.click("March!")
  wait(2s)
  choose(tab, 6)
  wait(25s)
  expect surprise_shown(tab) == 6 and tab.count(css("#finale")) == 0
  expect caption(tab) == "Drag the crayon along the streets, through some booths, to the cake."
  expect tally(tab) == "0 wins and 0 stars"
}

test "the keyboard alone can choose any number, and draws only once it has" {
  set_time_limit(120s)
  tab = open_tab("/")
  tab.resize(390, 800)
  for key in ["tab", "end"] { tab.press(key) }
  for _ in 0..5 {
    if not tab.is_focused("Choose a party") { tab.press("tab") }
  }

  tab.press("enter")
  for (key, number) in [
    ("left", 1), ("right", 2), ("down", 7), ("tab", 8), ("up", 3), ("up", 3), ("home", 1),
    ("end", 120), ("left", 119), ("down", 119), ("right", 120),
  ] {
    tab.press(key)
    expect tab.is_focused(css("#choice-{number}"))
  }

  expect is_in_window(tab, css("#choice-120"), 390, 800)
  tab.press("enter")
  expect surprise_shown(tab) == 120 and tab.stored(:local, "roads") is none
  draw(tab, surprises[119].hint_directions[..2])
  expect road_drawn(tab) == surprises[119].hint_directions[..2]
}

test "on a phone all nine flags show, and a finger can choose number 120" {
  set_time_limit(120s)
  tab = open_touch_screen(390, 800)
  for i in 1..=9 {
    flag = css("[role=tab]:nth-child({i})")
    expect is_in_window(tab, flag, 390, 800) and tab.bounding_box(flag).width >= 36.0
  }

  for target in [role(:tab, ninth_flag), role(:button, "Choose a party")] { tab.tap(target) }
  expect not tab.overflows_horizontally(css("dialog"))
  tab.tap(css("#choice-120"))
  expect surprise_shown(tab) == 120 and not tab.overflows_horizontally(css("html"))
}

import test_tabs { css, open_blank_tab, open_tab, role }
import ../helpers {
  caption, choose, five_breaths, is_in_window, march_to_end, open_surprise, road_drawn,
  surprise_shown, tally, to_kit, win_by_hints,
}
import ../rules/eight_towns { eight_towns }
import ../rules/parties { surprises }
import ../rules/party { Party }

with test_tabs

fn saved_wins(won: [Party]) -> Text {
  pairs = won.map(party => "\"{party.place}\":{party.birthday.candles}")
  `{"breath_by_place":{?}}`.replace("?", pairs.join(","))
}

test "Next party opens the next town even if it's won, and a reload opens the first that isn't" {
  set_time_limit(120s)
  tab = open_tab("/")
  for (place, directions) in [("Crumb Common", five_breaths), ("Little Knocking", to_kit)] {
    tab.click(role(:tab, place))
    march_to_end(tab, directions)
  }

  tab.click("Next party")
  expect tab.texts(css("h2")) == ["Crumb Common"]
  expect caption(tab) == "The road reaches the cake. Ready to march!"
  tab.reload()
  expect tab.texts(css("h2")) == ["Gnome Green"]
}

test "everyone has been heard in whichever town is won last, and Next party opens the one after" {
  set_time_limit(120s)
  tab = open_tab("/")
  for party in eight_towns.filter(it => it.place != "Gnome Green") {
    tab.click(role(:tab, party.place))
    march_to_end(tab, party.hint_directions)
  }

  tab.click(role(:tab, "Gnome Green"))
  march_to_end(tab, "SENESSWSEEEENWNNES")
  expect caption(tab)
    == "HUGE! With 6 breaths, the G blows out all 6 candles. Everyone has been heard! Find 7 for a star."
  tab.click("Next party")
  expect tab.texts(css("h2")) == ["Wren's Wreck"]
}

test "Next party goes round from 120, past the numbers that are won" {
  set_time_limit(120s)
  tab = open_surprise(1)
  win_by_hints(tab, surprises[0].hint_directions)
  tab.click("Next party")
  expect surprise_shown(tab) == 2
  win_by_hints(tab, surprises[1].hint_directions)
  choose(tab, 120)
  win_by_hints(tab, surprises[119].hint_directions)
  tab.click("Next party")
  expect surprise_shown(tab) == 3 and tab.count(css("[role=tab] .waiting")) == 8
  expect tally(tab) == "3 wins and 0 stars" and tab.stored(:local, "last_surprise") == "3"
}

test "with the last of the 120 won, the caption says so and Next party goes" {
  set_time_limit(120s)
  tab = open_surprise(2)
  tab.store(:local, "blasts", saved_wins(surprises[2..]))
  march_to_end(tab, surprises[1].hint_directions)
  expect caption(tab) == "COBS! With 4 breaths, the B blows out all 4 candles. Find 5 for a star."
  tab.click("Next party")
  march_to_end(tab, surprises[0].star_directions)
  expect caption(tab)
    == "KEELS! With 5 breaths, the K blows out all 4 candles. All 120 surprise parties are won! A star!"
  expect not tab.is_visible("Next party")
}

test "a save of just the eight towns opens, and Great Knocking leads on to the surprise parties" {
  set_time_limit(120s)
  tab = open_blank_tab()
  tab.store(:local, "blasts", saved_wins(eight_towns))
  tab.store(:local, "roads", `{"by_place":{"Little Knocking":"NEE","Mute Lane":"SEENN"}}`)
  last_opened = each(1, 57)
  if last_opened > 1 { tab.store(:local, "last_surprise", "{last_opened}") }
  tab.visit("/")
  expect tab.is_visible(role(:tab, "Little Knocking, won with a star")) and road_drawn(tab) == "NEE"
  for party in eight_towns[1..] {
    tab.click(role(:tab, "{party.place}, won"))
    expect road_drawn(tab) == (if party.place == "Mute Lane" { "SEENN" } else { "" })
  }

  march_to_end(tab, "SSEENEENESSSWNWSWWWSEEEEEENNNN")
  expect caption(tab)
    == "KEEL! With 9 breaths, the K blows out all 9 candles. Everyone has been heard! Find 11 for a star."
  tab.click("Next party")
  expect surprise_shown(tab) == last_opened
  march_to_end(tab, surprises[last_opened - 1].star_directions)
  expect caption(tab).ends_with("candles. A star!")
}

test "until all eight towns are won, Great Knocking leads back to one that was skipped" {
  set_time_limit(120s)
  tab = open_surprise(1)
  tab.store(:local, "blasts", saved_wins(eight_towns[..2] + surprises))
  tab.click(role(:tab, "Great Knocking"))
  march_to_end(tab, eight_towns[7].hint_directions)
  expect caption(tab).ends_with("candles. Find 11 for a star.")
  tab.click("Next party")
  expect tab.texts(css("h2")) == ["Gnome Green"]
}

test "the longest caption fits a laptop's screen with its buttons" {
  set_time_limit(120s)
  tab = open_surprise(1)
  tab.resize(1366, 650)
  tab.store(:local, "blasts", saved_wins(eight_towns))
  tab.click(role(:tab, "Great Knocking, won"))
  march_to_end(tab, eight_towns[7].hint_directions)
  for target in [css("h1"), css("#caption"), "Next party"] {
    expect is_in_window(tab, target, 1366, 650)
  }
}

import test_tabs { BrowserTab, becomes_true, css, open_tab }
import ../helpers { caption, draw, march_to_end, open_surprise, to_kit }

with test_tabs

fn lines(tab: BrowserTab) -> List<Text> { tab.texts(css(".notebook li")) }

test "words are penciled in as the road is drawn, and judged only as the marchers reach them" {
  set_time_limit(120s)
  tab = open_tab("/")
  expect lines(tab) == ["KNEE “nee” start"]
  draw(tab, to_kit)
  expect lines(tab)[1..] == ["KNEW ?", "KNOW ?", "KNOT ?", "KNIT ?", "KIT ?"]
  expect tab.is_visible("0 of 4 breaths")

  tab.click("March!")
  expect becomes_true(9s, () => tab.is_visible("2 of 4 breaths"))
  expect lines(tab)[1..4] == ["KNEW “nyoo” +1 breath", "KNOW “noh” +1 breath", "KNOT ?"]
  expect tab.count(css(".balloon.full")) == 2

  tab.click("Skip ahead")
  expect lines(tab).last() == "KIT “kit” heard!" and tab.is_visible("4 of 4 breaths")
}

test "an old word and nonsense are marked, and neither gives a breath" {
  tab = open_tab("/")
  march_to_end(tab, "NEESESWS")
  expect lines(tab)[1..] == ["KNEW “nyoo” +1 breath", "KNEW “nyoo” not new", "KEW nonsense"]
  expect tab.is_visible("1 of 4 breaths")
}

test "KNOWNS is a word, and earns a breath" {
  tab = open_surprise(50)
  march_to_end(tab, "ESENNE")
  expect caption(tab) == "KNOWNS has run out of road. Draw on to the cake."
  expect tab.is_visible("3 of 6 breaths")
  expect lines(tab).filter(line => line.ends_with("+1 breath"))
    == ["KNOTS “nots” +1 breath", "KNOWS “nohz” +1 breath", "KNOWNS “nohnz” +1 breath"]
}

test "the marchers go on past KNOWNS, and sit down for the nonsense beyond it" {
  tab = open_surprise(56)
  march_to_end(tab, "SESENNESSEENW")
  expect caption(tab) == "Nobody here has heard of KNOWNL. The marchers sit down in the road."
  expect tab.is_visible("4 of 6 breaths")
}

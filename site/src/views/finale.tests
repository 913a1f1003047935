import test_tabs { becomes_true, css, open_tab, wait }
import ../helpers { caption, draw, march_to_end, position_of, road_drawn, to_keel, to_kit }

with test_tabs

test "after a tiny ahem, KIT blows out every candle and strips the bunting" {
  set_time_limit(120s)
  tab = open_tab("/")
  tab.set_reduced_motion(true)
  tab.set_frame_rate(5)
  draw(tab, to_kit)
  tab.click("March!")
  expect becomes_true(20s, () => tab.is_visible("ahem"))
  expect tab.count(css(".flame")) == 4 and tab.is_visible(css(".flag"))
  expect tab.count(css(".wash")) == 1 and tab.count(css(".blast")) == 0

  wait(4s)
  expect tab.count(css(".flame")) == 0 and tab.count(css(".smoke")) == 4
  expect tab.is_visible(css(".blast")) and not tab.is_visible(css(".flag"))
  expect tab.count(css(".wash")) == 0
  expect tab.attribute(css(".shout .lettering"), "data-text") == "KIT!"
}

test "speaking too early wobbles one candle, and leaves the road to be changed" {
  tab = open_tab("/")
  march_to_end(tab, to_keel)
  expect caption(tab) == "The K spoke too early, with 1 breath for 4 candles. One candle wobbles."
  expect tab.count(css(".flame")) == 4 and tab.count(css(".wobbling")) == 1
  expect tab.is_visible("keel.") and tab.count(css(".blast")) == 0
  tab.click("Change the road")
  expect road_drawn(tab) == "SEESEE" and tab.count(css(".wobbling")) == 0
}

test "a full breath is wasted if the road stops short of the cake" {
  tab = open_tab("/")
  march_to_end(tab, "NEEEESSWWSE")
  expect caption(tab)
    == "The K must speak at the last booth on a road to the cake. One candle wobbles."
  expect tab.count(css(".wobbling")) == 1
}

test "a word speaks beside the cake only if it has walked there, and otherwise on the hill" {
  (by_the_cake, on_the_hill) = (Point { x: 265.0, y: 650.0 }, Point { x: 200.0, y: 480.0 })
  (directions, expected) = each(
    (to_kit, by_the_cake),
    (to_keel, by_the_cake),
    ("SEESE", on_the_hill),       // This road stops short of the cake.
    ("ESWSEENESE", on_the_hill),  // This one has another booth on the way there.
  )

  tab = open_tab("/")
  march_to_end(tab, directions)
  expect position_of(tab, "#finale > g:has(> .marchers)") == expected
}

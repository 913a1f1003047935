import test_tabs { open_blank_tab, open_tab, role }
import ./helpers { draw, road_drawn }

with test_tabs

test "tabs keep each other's roads, and in one town the last to draw is saved" {
  (tab, other) = (open_tab("/"), open_tab("/"))
  draw(tab, "NE")
  other.click(role(:tab, "Crumb Common"))
  draw(other, "SS")
  draw(tab, "E")

  // This step is refused, so it isn't a drawing.
  other.click(role(:tab, "Little Knocking"))
  draw(other, "W")
  expect tab.stored(:local, "roads") == `{"by_place":{"Little Knocking":"NEE","Crumb Common":"SS"}}`

  draw(other, "S")
  expect tab.stored(:local, "roads") == `{"by_place":{"Little Knocking":"S","Crumb Common":"SS"}}`
  expect road_drawn(tab) == "NEE"
}

test "a saved road that can't be read, or that breaks a rule, isn't drawn" {
  tab = open_blank_tab()
  directions = each(`"NESW"`, `"EE"`, `"SSEEEEN"`, `"Né"`, "7", "[")
  tab.store(:local, "roads", `{"by_place":{"Little Knocking":?}}`.replace("?", directions))
  tab.visit("/")
  draw(tab, "S")
  expect road_drawn(tab) == "S"
}

test "if nothing can be saved, the page says so, and roads last for the visit" {
  tab = open_tab("/")
  tab.set_storage_full(true)
  draw(tab, "NE")
  expect tab.is_visible("Your changes couldn't be saved on this device.")
  tab.click(role(:tab, "Crumb Common"))
  tab.click(role(:tab, "Little Knocking"))
  expect road_drawn(tab) == "NE"
}

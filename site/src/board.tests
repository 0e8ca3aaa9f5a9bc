import test_tabs { BrowserTab, css }
import ./helpers { hex_at }
import ./moor { Moor, Wind }
import ./page_helpers { hex, mark, open_puzzle, show_day }

test "each day has its own readings and wind" with test_tabs {
  tab = open_puzzle()
  expect tab.count(css(".ground")) == 19
  expect tab.texts(css(".meter .tag")).join(" ") == "A B C D E 1 2 3 4 5"
  expect tab.texts(css(".meter .reading")).join(" ") == "0 0 12 4 0 0 0 8 4 4"
  expect tab.texts(css(".vane text")) == ["north wind"]

  show_day(tab, "Tuesday")
  expect tab.texts(css(".meter .reading")).join(" ") == "0 0 9 4 0 0 0 4 7 2"
  expect tab.texts(css(".vane text")) == ["north-east wind"]
}

test "a wind's bearing points to where its upwind hexes are drawn" {
  wind = Wind.all[each(0..6)]
  at = geometry.center(Moor(2), moor.upwind(hex_at("C3"), wind)[0])
  angle = F64(wind.bearing).to_radians()
  expect (at.x - geometry.hex_spacing * angle.sin()).abs() < 1.0
  expect (at.y + geometry.hex_spacing * angle.cos()).abs() < 1.0
}

test "a hex is sheltered by just those that are drawn one or two hexes into the wind" {
  (land, wind) = (Moor(each(2, 3)), Wind.all[each(0..6)])
  angle = F64(wind.bearing).to_radians()
  for here in land.hexes {
    for other in land.hexes {
      (from, to) = (geometry.center(land, here), geometry.center(land, other))
      is_drawn_upwind = [1.0, 2.0].any(steps => {
        distance = steps * geometry.hex_spacing
        (to.x - from.x - distance * angle.sin()).abs() < 2.0
          and (to.y - from.y + distance * angle.cos()).abs() < 2.0
      })

      expect moor.upwind(here, wind).has(other) == is_drawn_upwind
    }
  }
}

fn drawn_on(name: Str, selector: Str) -> Text {
  css(".marks[data-hex='{hex_at(name)}'] {selector}")
}

fn gaps(tab: BrowserTab) -> Text { tab.texts(css(".meter .gap")).join(", ") }

test "turbines show what they make, and the meters what's missing" with test_tabs {
  tab = open_puzzle()
  mark(tab, "Turbine", "C3 C4 C5 D4")
  expect tab.texts(css(".marks .output")) == ["4", "4", "4", "3"]
  expect gaps(tab) == "✓, ✓, ✓, 1 short, ✓, ✓, ✓, 4 short, 3 over, ✓"
  expect tab.is_visible("4 of 5 turbines marked")

  show_day(tab, "Tuesday")
  expect tab.texts(css(".marks .output")) == ["4", "3", "2", "4"]
  expect gaps(tab) == "✓, ✓, ✓, ✓, ✓, ✓, ✓, ✓, ✓, ✓"
}

test "the wyvern stops its turbine and that one's wake, on its own day alone" with test_tabs {
  tab = open_puzzle()
  mark(tab, "Turbine", "D4")
  mark(tab, "Wyvern", "B2")
  expect tab.texts(css(".marks .output")) == ["0", "4"]
  expect tab.attribute(css(".wake"), "transform") == "translate(0 86) rotate(0)"
  expect tab.attribute(css(".wake"), "d")?.contains("L-23 86 ") == true
  expect tab.attribute(css(".roost.perched"), "style")?.contains("0px -86px") == true
  expect tab.texts(css("[role=tab] small")) == ["wyvern on B2", "no perch yet"]

  show_day(tab, "Tuesday")
  expect tab.texts(css(".marks .output")) == ["4", "4"]
  expect tab.count(css(".wake")) == 2 and tab.count(css(".roost.perched")) == 0
}

test "pencil notes count for nothing, and the wyvern's belong to one day" with test_tabs {
  tab = open_puzzle()
  mark(tab, "Maybe turbine", "C3")
  mark(tab, "Maybe wyvern", "C3")
  expect tab.name_of(hex("C3")) == "C3, maybe turbine, maybe wyvern"
  expect tab.count(drawn_on("C3", ".wing-note:not(.ruled-out)")) == 1
  expect tab.is_visible("0 of 5 turbines marked")

  show_day(tab, "Tuesday")
  expect tab.count(drawn_on("C3", ".pencil")) == 1 and tab.count(drawn_on("C3", ".wing-note")) == 0
}

test "an empty hex draws no note about the wyvern, but a screen reader gets it" with test_tabs {
  tab = open_puzzle()
  mark(tab, "Maybe wyvern", "A1")
  mark(tab, "No turbine", "A1")
  expect tab.count(drawn_on("A1", ".wing-note")) == 0
  expect tab.name_of(hex("A1")) == "A1, no turbine, maybe wyvern"
}

test "a second click rubs a mark out, and a right click rules the tool's piece out" with test_tabs {
  tab = open_puzzle()
  mark(tab, "Turbine", "A1 A1")
  expect tab.name_of(hex("A1")) == "A1"
  tab.right_click(hex("A1"))
  expect tab.count(drawn_on("A1", ".pasture")) == 1 and tab.count(css(".misty")) == 18
  tab.click("Wyvern")
  tab.right_click(hex("A2"))
  expect tab.count(drawn_on("A2", ".ruled-out")) == 1
}

test "a meter is colored by whether the marks meet it or overshoot it" with test_tabs {
  tab = open_puzzle()
  mark(tab, "Turbine", "D2")
  expect tab.texts(css(".meter.met .tag")) == ["A", "B", "D", "E", "1"]
  expect tab.texts(css(".meter.over .tag")) == ["2"]
}

test "the count of turbines warns of one too many, and not before" with test_tabs {
  tab = open_puzzle()
  mark(tab, "Turbine", "A1 A2 A3 B1 B2")
  expect tab.count(css(".danger")) == 0
  mark(tab, "Turbine", "B3")
  expect tab.texts(css(".danger")) == ["6 of 5 turbines marked"]
}

test "a cable is drawn over its own hexes, and ends at its meter" with test_tabs {
  tab = open_puzzle()
  tab.click("Monday, cable C: 0 of 12")
  expect tab.attribute(hex("C1"), "transform") == "translate(150 -86)"
  expect tab.attribute(hex("C5"), "transform") == "translate(-150 86)"
  ends = ["x1", "y1", "x2", "y2"].filter_map(name => tab.attribute(css(".chosen line"), name))
  expect ends == ["150", "-86", "-225", "129"]
  expect tab.attribute(css(".meter.chosen"), "transform") == "translate(-225 129)"
}

test "every arrow flies with its own day's wind" with test_tabs {
  tab = open_puzzle()
  show_day(tab, "Tuesday")
  places = [
    "[role=tab]:first-of-type",
    "[role=tab]:last-of-type",
    ".readings:first-child th[aria-label=Monday]",
    ".readings:last-child th[aria-label=Tuesday]",
  ]
  expect places.filter_map(place => tab.attribute(css("{place} .arrow path"), "transform"))
    == ["rotate(0)", "rotate(60)", "rotate(0)", "rotate(60)"]
  expect tab.attribute(css(".vane path"), "style")?.contains(" 60deg") == true
}

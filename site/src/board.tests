import test_tabs { css }
import ./helpers { hex_at }
import ./moor { Moor, Wind }
import ./page_helpers { open_puzzle, show_day }

test "each day has its own readings and wind" with test_tabs {
  tab = open_puzzle()
  expect tab.count(css(".ground")) == 19
  expect tab.texts(css(".meter .tag")).join(" ") == "A B C D E 1 2 3 4 5"
  expect tab.texts(css(".meter .reading")).join(" ") == "0 0 12 4 0 0 0 8 4 4"
  expect tab.texts(css(".vane text")) == ["north wind"]

  show_day(tab, "Tuesday")
  expect tab.texts(css(".meter .reading")).join(" ") == "0 0 9 4 0 0 0 4 7 2"
  expect tab.texts(css(".vane text")) == ["north-east wind"]
}

test "a wind's bearing points to where its upwind hexes are drawn" {
  wind = Wind.all[each(0..6)]
  at = geometry.center(Moor(2), moor.upwind(hex_at("C3"), wind)[0])
  angle = F64(wind.bearing).to_radians()
  expect (at.x - geometry.hex_spacing * angle.sin()).abs() < 1.0
  expect (at.y + geometry.hex_spacing * angle.cos()).abs() < 1.0
}

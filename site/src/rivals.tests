import ./helpers { hex_at, hexes_at, names_of }
import ./power { layout_of }

test "a rival has one turbine slid along a cable, or two traded" {
  land = Moor(1)
  rivals = rivals_of(land, layout_of(hexes_at("A1 B2")))
  expect rivals.map(rival => names_of(land.hexes.filter(hex => rival[hex])))
    == ["A2 B2", "B1 B2", "A1 A2", "A1 B1", "A1 B3", "A1 C2", "A2 B1"]
}

test "only a wind along the line of two turbines tells them from their trade" {
  (land, perch) = (Moor(2), hex_at("E5"))
  turbines = layout_of(hexes_at("A1 B2 E5"))
  rivals = [layout_of(hexes_at("A2 B1 E5"))]
  expect survivors(rivals, land, puzzle.observe(land, turbines, perch, :north_east)).size == 1

  winds = [Wind.north_east, Wind.south, Wind.north_west]
  day = most_telling_day(rivals, land, turbines, perch, winds) else panic("there's no day")
  expect day.wind == :south and survivors(rivals, land, day).is_empty()
}

import ../life/country { settled }

test "a past year has the lanes that there were then" {
  expect lanes(settled(1, 200), 850) == lanes(settled(1, 50), 850)
}

test "from each gate, the lanes that are drawn lead to the green without a gap" {
  country = settled(1, 200)
  drawn = lanes(country, country.year)
  for furlong, assart in country.frontier.assarts {
    gate = country.land.furlongs[furlong].gate
    way = [country.point_on(gate, 0, assart.gate.end)] + country.lanes_home(gate)
    for k in 1..way.size {
      expect drawn.any(lane => lane.from == way[k] and (lane.to - way[k - 1]).length() < 0.01)
    }
  }
}

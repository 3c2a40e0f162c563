test "a cell is painted in each band up to its own share of the trials" {
  (count, top_band) = each((0, -1), (1, 0), (4, 0), (5, 1), (99, 4), (100, 5), (499, 6), (1000, 7))
  painted = burial_bands(Grid.filled(1, 1, count), Grid.filled(1, 1, false), 1000)
    .map(layer => layer.text().contains("'M"))
  expect painted == Band.all.map(band => Int(band) <= top_band)
}

test "a slope that faces the north-west is lit, and one that faces away is in shadow" {
  middle = Spot { x: 1, y: 1 }
  expect darkness(Grid.filled(3, 3, 5.0), 10.0).at(middle) == 0.0
  expect darkness(Grid.filled_by(3, 3, spot => F64(spot.x + spot.y)), 10.0).at(middle) < 0.0
  expect darkness(Grid.filled_by(3, 3, spot => -F64(spot.x + spot.y)), 10.0).at(middle) > 0.0
}

test "a fine ground is averaged, right up to its edge" {
  expect averaged(heights.parse("1 3 10\n5 7 20\n0 2 9"), 2).cells == [4.0, 15.0, 1.0, 9.0]
}

test "contours are a round number apart, on any ground" {
  expect relief(heights.parse("0"), 10.0).contour_meters == 1
  expect relief(heights.parse("100 3000"), 10.0).contour_meters == 100
  expect relief(heights.parse("-9000\n25000"), 0.1).contour_meters == 1000
}

type Trials = Int where 1 <= it <= 1_000_000_000

test "one burial decides a cell's band, for any number of trials" (trials: Trials, band: Band) {
  least = band.least_burials(trials)
  painted = [least - 1, least].map(count => {
    burial_bands(Grid.filled(1, 1, count), Grid.filled(1, 1, false), trials)[Int(band)]
      .text()
      .contains("'M")
  })

  expect painted == [false, true]
}

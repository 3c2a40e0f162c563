import ./place { Extent }
import ./plan_file

test "any seed makes a mountain, with a plan that fits it" (seed: Int) {
  volcano = make(seed, 24)
  expect plan_file.parse(plan_file.format(volcano.plan), Extent.of(volcano.terrain.heights))
    == volcano.plan
  expect Set.of(volcano.plan.villages.map(village => village.name)).size == 12
  expect volcano.plan.villages.all(village => village.radius_meters == 300.0)

  summit = volcano.terrain.heights.at(volcano.plan.vents[0].spot)
  expect volcano.terrain.heights.cells[..24].all(edge => edge < summit)
}

test "a seed always makes the same volcano, and the next seed another" {
  expect make(7, 40) == make(7, 40)
  expect make(7, 40).terrain.heights != make(8, 40).terrain.heights
}

import ./helpers { seen }

test "a wheel stands, creeps forward or runs backward near the lamp's rate" {
  expect seen(600, 4, 600) == 0
  expect seen(605, 4, 600) == 5_000
  expect seen(560, 4, 600) == -40_000
}

test "a wrong speed stands still when a whole extra spoke goes by" {
  expect seen(650, 12, 600) == 0
  expect seen(500, 12, 600) == 0
}

test "the same speed and rate look different with other spokes" {
  expect seen(650, 4, 600) == 50_000
  expect seen(650, 10, 600) == -10_000
}

test "half a gap for each flash counts as forward, and any more as backward" {
  expect seen(675, 4, 600) == 75_000
  expect seen(676, 4, 600) == -74_000
}

// This does what the eye does. It lays out every spoke at the second flash, and returns how many
// turns lie between the top of the wheel and the spoke that's nearest to it.
fn turns_to_nearest_spoke(sighting: Sighting) -> F64 {
  turned = F64(sighting.speed) / 1000.0 / F64(sighting.rate)
  places = List.filled_by(sighting.spokes, spoke => {
    (turned + F64(spoke) / F64(sighting.spokes) + 0.5).floor_mod(1.0) - 0.5
  })

  places.min_by(place => place.abs()) else panic("a wheel has a spoke")
}

test "apparent motion is what two flashes would show" (sighting: Sighting) {
  expected = turns_to_nearest_spoke(sighting)
  turns = F64(sighting.apparent_speed()) / 1000.0 / F64(sighting.rate)
  is_tie = expected.abs().is_near(0.5 / F64(sighting.spokes), 1e-10)
  expect turns.is_near(if is_tie { expected.abs() } else { expected }, 1e-5)
}

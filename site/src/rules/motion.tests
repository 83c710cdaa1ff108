fn phrase_at(speed: Int) -> Text { motion_of(Sighting { speed, spokes: 4, rate: 600 }).phrase() }

test "each phrase ends where the next begins" {
  expect phrase_at(600_500) == "stand still"
  expect phrase_at(600_501) == "barely creep forward"
  expect phrase_at(597_000) == "barely creep backward"
  expect phrase_at(596_999) == "creep backward"
  expect phrase_at(615_000) == "creep forward"
  expect phrase_at(615_001) == "run forward"
}

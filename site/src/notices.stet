// News of the wheels that have come loose. It's worked out from the shift, so it can't outlast it.
import ./game

const notice_ms = 5000

fn news(stands: [Int]) -> Text {
  require not stands.is_empty()

  numbers = stands.map(stand => "{stand + 1}")
  last = numbers.size - 1
  if last == 0 { return "Wheel {numbers[last]} has shaken loose." }
  "Wheels {numbers[..last].join(", ")} and {numbers[last]} have shaken loose."
}

expect news([6]) == "Wheel 7 has shaken loose."
expect news([0, 6, 11]) == "Wheels 1, 7 and 12 have shaken loose."

pub view Notices() {
  live just_fallen = List.filled_by(game.mill.stands.size, stand => stand).filter(stand => {
    game.mill.wheel(stand).is_loose() and game.scene.looks[stand].ms_since_loose < notice_ms
  })

  if not @just_fallen.is_empty() {
    <p class="notice" aria-hidden="true">{news(@just_fallen)}</p>
  }

  // A screen reader reads out each line that's added here, so it hears of each wheel just once.
  <div class="sr-only" role="log" aria-live="polite">
    for stand in @just_fallen { <p>{news([stand])}</p> }
  </div>
}

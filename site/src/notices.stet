// News of the wheels that have come loose or been signed for. It's worked out from the shift, so it
// can't outlast it.
import ./game

const notice_ms = 5000

fn news(names: [Text]) -> Text {
  require not names.is_empty()

  last = names.size - 1
  if last == 0 { return "Wheel {names[last]} has shaken loose." }
  "Wheels {names[..last].join(", ")} and {names[last]} have shaken loose."
}

expect news(["7"]) == "Wheel 7 has shaken loose."
expect news(["1", "7", "12"]) == "Wheels 1, 7 and 12 have shaken loose."

fn names_where(holds: fn(Size) -> Bool) -> List<Text> {
  stands = List.filled_by(game.mill.stands.size, stand => stand)
  stands.filter(stand => holds(stand)).map(stand => game.mill.name_at(stand))
}

pub view Notices() {
  live just_fallen = names_where(stand => {
    game.mill.wheel(stand).is_loose() and game.scene.stands[stand].ms_since_loose < notice_ms
  })

  live just_signed = names_where(stand => game.mill.stands[stand].is_empty())

  if not @just_fallen.is_empty() {
    <p class="notice" aria-hidden="true">{news(@just_fallen)}</p>
  }

  // A screen reader reads out each line that's added here, so it hears of each wheel just once.
  <div class="sr-only" role="log" aria-live="polite">
    for name in @just_fallen { <p>{news([name])}</p> }
    for name in @just_signed { <p>"Wheel {name} is signed off."</p> }
  </div>
}

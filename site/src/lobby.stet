// The panel where a player learns the idea and picks a shift.
import ./game
import ./records
import ./rules/shifts { Shift }
import ./words

table summary(shift: Shift) -> Str {
  :apprentice => "Start here. The foreman shows you how."
  :morning    => "A good lamp, and time to think."
  :dozen      => "The whole shop is yours."
  :old_lamp   => "A slow lamp is easily fooled."
  :night      => "No chalk marks. Work out your own rates."
  :piecework  => "Sign for each wheel, and stake your pay on it."
}

pub view Lobby() {
  <aside class="panel lobby">
    <h2>"Standing still isn't always running true."</h2>
    <p>
      "These wheels turn too fast to read. Freeze them with a strobe lamp, judge their drift, and "
      "brake each one to its posted speed before it shakes loose."
    </p>
    <ul aria-label="Shifts">
      for shift in Shift.all { <li><ShiftButton shift={shift}/></li> }
    </ul>
    <small>
      "The lamp's flashes are worked out, not shown. The light on your screen is steady."
    </small>
  </aside>
}

view ShiftButton(shift: Shift) {
  <button
    class="plain shift"
    class.suggested={records.suggested == shift}
    aria-label={shift.title}
    aria-describedby="about-{shift.name}"
    on.click={game.start(shift)}
  >
    <b>{shift.title}</b>
    if shift == :piecework and records.best_pay is some(pay) {
      <span class="best">"Best: {words.shillings(pay)}"</span>
    } else if records.best(shift) is some(best) {
      <span class="best" class.perfect={best == shift.wheels}>
        "Best: {best} of {shift.wheels}"
      </span>
    } else {
      <span>
        "{shift.wheels} {if shift == :piecework { "stands" } else { "wheels" }} · {words.clock(shift.seconds)}"
      </span>
    }
    <span class="about" id="about-{shift.name}">{summary(shift)}</span>
  </button>
}

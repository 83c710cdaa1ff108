// The foreman's running advice in the apprentice's shift.
import ./game
import ./rules/lesson { Advice, advice_for }

fn observation(advice: Advice) -> Str {
  match advice {
    :tune(_) => "Flash once for every turn, and a true wheel seems to stand still."
    :follow_drift(true) => "Going forward (clockwise), it gains on the lamp. It's too fast."
    :follow_drift(false) => "Going backward, it falls behind the lamp. It's too slow."
    :doubt_standstill(true) =>
      "Looks right, but its shake bar is growing. It gains a whole spoke between flashes."
    :doubt_standstill(false) =>
      "Looks right, but its shake bar is growing. It loses a whole spoke between flashes."
    :ignore_drift(_) =>
      "A true wheel stands at every mark. This one's so far off that even its drift lies."
    :move_on(_) => "There's no more to do here, and I can hear another one rattling."
    :clock_out => "Every wheel that's turning is true. Never trust a single standstill."
  }
}

fn instruction(advice: Advice) -> Text {
  match advice {
    :tune(rate) => "Set the lamp to the chalk mark {rate}."
    :follow_drift(is_fast) => "{verb(is_fast)} the brake until it stands."
    :doubt_standstill(_) => "Try another chalk mark."
    :ignore_drift(is_fast) => "{verb(is_fast)} by tens, whichever way it seems to go."
    :move_on(stand) => "Pick wheel {stand + 1} to carry the lamp there."
    :clock_out => "Clock out, and see what was really happening."
  }
}

fn verb(is_fast: Bool) -> Str {
  if is_fast { "Tighten" } else { "Ease" }
}

pub view Foreman() {
  live advice = advice_for(game.mill)

  <div class="foreman" role="status">
    <small class="wide-only">"The foreman"</small>
    <p>{observation(@advice)}</p>
    <b>{instruction(@advice)}</b>
  </div>
}

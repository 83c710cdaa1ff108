// The pause screen, which doubles as the instructions.
import widgets/dialog
import ./game
import ./keys { KeyList }
import ./rules/stand { empty_seconds, reading_seconds }
import ./rules/wheel { tolerance_rpm }

pub view Handbook() {
  <dialog.Dialog
    class="handbook"
    aria-label="Paused"
    on.close={game.resume()}
    on.keydown={keys.press_while_paused(event)}
  >
    <h2>"Tea break"</h2>
    <ol>
      <li>
        <b>"Carry the lamp "</b>
        if game.mill.is_piecework {
          "to any wheel. Its shake bar is read only every {reading_seconds} seconds, and a new wheel "
          "shows none until the next reading. The real shake builds all the time."
        } else {
          "to a wheel whose shake bar is growing. If that fills, the wheel is lost."
        }
      </li>
      <li>
        if game.shift.has_chalk() {
          <b>"Set a chalk mark. "</b>
        } else {
          <b>"Type a rate that divides posted speed × spokes. "</b>
        }
        "At any other rate, even a true wheel may seem to drift."
      </li>
      <li>
        <b>"Brake until it stands. "</b>
        "Tighten if it goes forward (clockwise), and ease if it goes backward."
      </li>
      <li>
        if game.shift.has_chalk() {
          <b>"Try the other marks. "</b>
        } else {
          <b>"Check the standstill at other such rates. "</b>
        }
        step = if game.shift.has_chalk() { "mark" } else { "such rate" }
        "If it moves at any of them, the standstill was false. The next one is rate ÷ spokes "
        "notches away. A wheel that goes forward at the next {step} down is usually too fast."
      </li>
      if game.mill.is_piecework {
        <li>
          <b>"Sign off (G). "</b>
          "The wheel passes if its true speed at that instant is within {tolerance_rpm} rpm of the "
          "posted one. There's no undoing it, and the next arrives in {empty_seconds} seconds."
        </li>
      }
    </ol>
    <p>
      if game.mill.is_piecework {
        "A signed wheel earns one shilling if it passes, and costs two if it fails. A loose wheel "
        "costs two, and is never replaced. Those still turning at the whistle earn and cost nothing. "
        "You'll learn the verdicts and your pay only from the report."
      } else {
        "At the whistle, a wheel passes if its true speed is within {tolerance_rpm} rpm of the posted one."
      }
    </p>
    <p>
      <b>"Hurry (H) "</b>
      "runs the mill four times as fast, until you press it again, a belt squeals, a bearing groans "
      "or a wheel falls. It eases off while the lit wheel's spokes are too fast to show."
    </p>
    <details><summary>"Keys"</summary><KeyList/></details>
    <footer class="pinned">
      <button class="ghost" on.click={game.abandon()}>"Abandon shift"</button>
      <button class="primary" autofocus on.click={game.resume()}>"Back to work"</button>
    </footer>
  </dialog.Dialog>
}

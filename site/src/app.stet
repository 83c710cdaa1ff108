import icons { Icon }
import widgets/dialog
import ./controls { Controls }
import ./floor { Floor }
import ./foreman { Foreman }
import ./game
import ./handbook { Handbook }
import ./keys
import ./lobby { Lobby }
import ./noises
import ./notices { Notices }
import ./presses
import ./report { Report }
import ./words

view Page() {
  <main
    class="dark"
    on.keydown={keys.press(event)}
    on.pointerdown={presses.begin(event)}
    on.pointerup={presses.end(event)}
  >
    <Masthead/>
    match game.phase {
      :lobby => <div class="workshop"><div class="stage"><Floor/></div><Lobby/></div>
      :report => <Report/>
      else => <Workshop/>
    }
    if game.phase == :paused { <Handbook/> }
    <dialog.ConfirmDialog/>
  </main>
}

view Workshop() {
  // On a phone, the button that began the shift may have been far down the page.
  <div class="workshop" on.mount={Window.scroll_into_view("masthead")}>
    <div class="stage">
      if game.shift == :apprentice { <Foreman/> }
      <Floor/>
    </div>
    <Controls/>
  </div>
}

view Masthead() {
  live is_on_shift = game.phase is not :lobby | :report

  <header id="masthead" class="masthead" class.busy={@is_on_shift}>
    <h1>"The Strobe Lamp Mill"</h1>
    if @is_on_shift {
      <Notices/>
      <span class="wide-only muted">{game.shift.title}</span>
      <span
        role="timer"
        aria-label="Time to inspection"
        class.late={game.mill.seconds_left() <= 30}
      >
        {words.clock(game.mill.seconds_left())}
      </span>
      <button
        class="hurry"
        aria-keyshortcuts="H"
        aria-pressed={game.is_hurried}
        on.click={game.toggle_hurry()}
        on.keydown={keys.click_once(event)}
      >
        "Hurry"
      </button>
      <button on.click={game.pause()}>"Pause & help"</button>
      <button on.click={game.clock_out()}>"Clock out"</button>
    }
    <button
      class="ghost icon"
      aria-label="Mute"
      aria-pressed={noises.is_muted}
      on.click={noises.toggle()}
    >
      <Icon name={if noises.is_muted { icons.volume_x } else { icons.volume_2 }}/>
    </button>
  </header>
}

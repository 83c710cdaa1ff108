import widgets/toasts
import ./controls { Controls }
import ./floor { Floor }
import ./game
import ./lobby { Lobby }
import ./words

view Page() {
  <main class="dark">
    <Masthead/>
    <div class="workshop">
      <div class="stage"><Floor/></div>
      if game.phase == :lobby { <Lobby/> } else { <Controls/> }
    </div>
    <toasts.ToastList/>
  </main>
}

view Masthead() {
  <header class="masthead" class.busy={game.phase == :working}>
    <h1>"The Strobe Lamp Mill"</h1>
    if game.phase == :working {
      <span class="wide-only muted">{game.shift.title}</span>
      <span
        role="timer"
        aria-label="Time to inspection"
        class.late={game.mill.seconds_left() <= 30}
      >
        {words.clock(game.mill.seconds_left())}
      </span>
    }
  </header>
}

// The panel for the wheel that's under the lamp. It shows only what a person there could see.
import browser
import ./game
import ./keys
import ./paint/flywheel
import ./paint/pen { dim, paint_each_frame }
import ./presses
import ./rules/motion { Motion, motion_of }
import ./rules/screen/fade { fade_ms, fraction }
import ./rules/screen/presence { solidity }
import ./rules/strobe { lowest_rate }
import ./rules/wheel { tightest_brake, tolerance_rpm }

const steps = [-10, -1, 1, 10]

live stand = game.mill.lamp.stand
live lit_wheel = game.mill.lit_wheel()
live name = game.mill.name_at(@stand)
live is_empty = game.mill.lit_stand().is_empty()

pub view Controls() {
  <aside class="panel controls" on.mount={presses.drop_second_halves(element)}>
    <CloseUp/>
    <LampDial/>
    <Brake/>
    if game.mill.is_piecework { <SignOff/> }
    <small class="keys">
      <kbd>"←"</kbd><kbd>"→"</kbd>" wheel "
      if game.shift.has_chalk() { <kbd>"1–4"</kbd>" mark " } else { <kbd>"R"</kbd>" rate " }
      <kbd>"A"</kbd><kbd>"D"</kbd>" brake"
    </small>
  </aside>
}

fn paint(canvas: HTMLCanvasElement) {
  await paint_each_frame(canvas, (pen, width, height) => {
    // When the lamp moves, the close-up stays lit, and one wheel's spokes fade into the next one's.
    // A blur makes up for the spokes of a wheel that's coming or going.
    missing = game.scene.stands.sum(it => it.light - game.scene.close_up.spoke_light(it))
    light = 1.0 - F64(missing) / F64(fade_ms)
    flywheel.draw_close_up(pen, width, light, game.scene.mill_ms, () => {
      for stand, memory in game.scene.stands {
        // Half the opacity gives far less than half the light, so a straight fade would dip.
        look = game.scene.close_up.look_of(memory)
        flywheel.draw_spokes(pen, game.mill.wheel(stand).spokes, look, look.brightness().pow(0.6))
      }
    })

    dim(pen, width, height, 0.2 + 0.8 * F64(game.scene.close_up.light) / F64(fade_ms))
    dim(pen, width, height, fraction(solidity(game.scene.close_up.presence)))
  })
}

view CloseUp() {
  <div class="close-up" class.loose={@lit_wheel.is_loose()}>
    <hgroup>
      <h2>"Wheel {@name}"</h2>
      <p>"Posted {@lit_wheel.posted_rpm} ± {tolerance_rpm} rpm · {@lit_wheel.spokes} spokes"</p>
    </hgroup>
    <canvas
      id="close-up"
      role="img"
      aria-label="The wheel under the lamp"
      on.mount={await paint(element)}
    ></canvas>
    <p class="seems" data-longest="Seems to {Motion.barely_creeps(:backward).phrase()}">
      <span>
        if @lit_wheel.is_loose() {
          "Shaken loose"
        } else if @is_empty {
          "Gone to the inspector"
        } else {
          "Seems to {motion_of(game.mill.sighting(@stand)).phrase()}"
        }
      </span>
    </p>
  </div>
}

view LampDial() {
  live rate: Int = game.mill.lamp.rate
  var entries = 0

  // Leaving the box sets the rate. A new key then replaces it, in case its text wasn't a rate.
  fn finish_entry() {
    keys.focus_lit_stand()
    await next_draw()
    @entries += 1
  }

  <fieldset aria-label="Lamp">
    <div class="reading">
      <h3>"Lamp"</h3>
      <input
        id="rate"
        key={@entries}
        aria-label="Flashes a minute"
        inputmode="numeric"
        autocomplete="off"
        value={@rate}
        on.change={game.set_rate(value)}
        on.focus={document.element("input#rate").select()}
        on.keydown.enter.prevent={await finish_entry()}
      />
      <span>"flashes a minute"</span>
    </div>
    <div class="dial">
      <button aria-label="Slow the lamp" on.click={game.turn_dial(-1)}>"−"</button>
      <input
        type="range"
        aria-label="Lamp rate"
        min={lowest_rate}
        max={game.mill.top_rate}
        value={@rate}
        on.input={game.set_rate(value)}
        on.keydown={keys.keep_arrows(event)}
      />
      <button aria-label="Quicken the lamp" on.click={game.turn_dial(1)}>"+"</button>
    </div>
    if game.shift.has_chalk() {
      <div class="buttons chalk">
        for index, mark in game.chalk_marks key index {
          <button
            aria-label="Chalk mark {mark}"
            aria-pressed={@rate == mark}
            on.click={game.set_rate(mark)}
          >
            "{mark}"
          </button>
        }
      </div>
      <small>
        "At its posted speed, this wheel stands still at every one of these chalk marks."
      </small>
    } else {
      <small>
        "No chalk tonight. A true wheel stands still at any rate that divides posted speed × spokes."
      </small>
    }
  </fieldset>
}

view Brake() {
  live notches: Int = @lit_wheel.brake

  <fieldset aria-label="Brake" disabled={not game.mill.lit_stand().is_turning()}>
    <div class="reading">
      <h3>"Brake"</h3>
      <b class="notches">"{@notches}"</b>
      <span>"notches, 1 rpm each"</span>
    </div>
    // The key ends a drag when the wheel changes, so that it can't yank the next one's brake.
    <input
      type="range"
      key={@name}
      aria-label="Brake notches"
      min="0"
      max={tightest_brake}
      value={@notches}
      on.input={game.set_brake(value)}
      on.keydown={keys.keep_arrows(event)}
    />
    <div class="buttons">
      for step in steps {
        <button on.click={game.turn_brake(step)}>
          if step < 0 { "Ease {-step}" } else { "Tighten {step}" }
        </button>
      }
    </div>
  </fieldset>
}

// It's never `disabled`, which would take the focus from it at every signing.
view SignOff() {
  <button
    class="sign-off"
    aria-label="Sign off"
    aria-keyshortcuts="G"
    aria-disabled={not game.mill.can_sign()}
    on.click={game.sign_off()}
    on.keydown={keys.click_once(event)}
  >
    "Sign off " <kbd class="keys">"G"</kbd>
  </button>
}

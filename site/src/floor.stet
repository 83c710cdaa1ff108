// The shop floor is a canvas, with a button over each stand that carries the lamp there.
import browser
import ./game
import ./paint/pen { paint_each_frame }
import ./paint/room { Room, columns_for }
import ./paint/shop
import ./rules/wheel { Cause, Wheel, shake_percent }

fn paint(canvas: HTMLCanvasElement) {
  await paint_each_frame(canvas, (pen, width, height) => {
    room = Room { width, height, stands: game.mill.stands.size }
    is_calm = Window.matches_media("(prefers-reduced-motion: reduce)")
    shop.draw(pen, room, game.mill, game.scene, is_calm)
  })
}

pub view Floor() {
  live count = game.mill.stands.size

  <div
    class="floor across-{columns_for(@count)} stands-{@count}"
    class.piecework={game.mill.is_piecework}
  >
    <canvas
      id="shop"
      role="img"
      aria-label="The wheels on their stands"
      on.mount={await paint(element)}
    ></canvas>
    for stand, wheel in game.mill.wheels() key stand { <Stand stand={stand} wheel={wheel}/> }
  </div>
}

fn complaint(cause: Cause) -> Str {
  if cause.is_belt { "The belt squeals" } else { "The bearing groans" }
}

view Stand(stand: Size, wheel: Wheel) {
  live name = game.mill.name_at(stand)
  live is_empty = game.mill.stands[stand].is_empty()

  <button
    class="plain stand"
    id="stand-{stand}"
    aria-label={if @is_empty { "Empty stand {stand + 1}" } else { "Wheel {@name}" }}
    aria-describedby="plate-{stand}"
    aria-pressed={game.mill.lamp.stand == stand}
    on.click={game.carry_lamp(stand)}
  >
    if wheel.is_loose() {
      <span class="noise lost">"Shaken loose"</span>
    } else if game.mill.noise_at(stand) is some(cause) {
      <span class="noise">{complaint(cause)}</span>
    }
    <Plate stand={stand} wheel={wheel} name={@name} is_empty={@is_empty}/>
  </button>
}

view Plate(stand: Size, wheel: Wheel, name: Str, is_empty: Bool) {
  live percent = shake_percent(game.mill.shake_shown(stand))

  <span class="plate" id="plate-{stand}" class.alarming={@percent >= 60}>
    <b>"{name} "</b>
    if is_empty {
      <span>"signed off"</span>
    } else {
      <span class="posted">"{wheel.posted_rpm} rpm "</span>
      <span class="spokes">"{wheel.spokes} spokes"</span>
    }
    <span class="shake" role="img" aria-label="Shake {@percent}%">
      <span style.width="{@percent}%"></span>
    </span>
  </span>
}

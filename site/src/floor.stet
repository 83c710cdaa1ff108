// The shop floor is a canvas, with a button over each stand that carries the lamp there.
import browser
import ./game
import ./paint/pen { paint_each_frame }
import ./paint/room { Room, columns_for }
import ./paint/shop
import ./rules/wheel { Wheel }

fn paint(canvas: HTMLCanvasElement) {
  await paint_each_frame(canvas, (pen, width, height) => {
    shop.draw(pen, Room { width, height, stands: game.mill.wheels.size }, game.mill, game.scene)
  })
}

pub view Floor() {
  live count = game.mill.wheels.size

  <div class="floor across-{columns_for(@count)} stands-{@count}">
    <canvas
      id="shop"
      role="img"
      aria-label="The wheels on their stands"
      on.mount={await paint(element)}
    ></canvas>
    for stand, wheel in game.mill.wheels key stand { <Stand stand={stand} wheel={wheel}/> }
  </div>
}

view Stand(stand: Int, wheel: Wheel) {
  <button
    class="plain stand"
    aria-label="Wheel {stand + 1}"
    aria-describedby="plate-{stand}"
    aria-pressed={game.mill.lamp.stand == stand}
    on.click={game.carry_lamp(stand)}
  >
    <span class="plate" id="plate-{stand}">
      <b>"{stand + 1} "</b>
      <span class="posted">"{wheel.posted_rpm} rpm "</span>
      <span class="spokes">"{wheel.spokes} spokes"</span>
    </span>
  </button>
}

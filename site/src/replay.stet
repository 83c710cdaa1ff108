// One moment of a shift, as it looked and as it was.
import browser
import math { tau }
import ./paint/flywheel
import ./paint/pen { paint_each_frame }
import ./rules/motion { motion_of }
import ./rules/review { Reading }
import ./rules/screen/frame { FrameMs, frame_ms }
import ./rules/screen/replayed { Replayed }
import ./rules/strobe { Sighting, lowest_rate, one_rpm }
import ./words

pub view Replay(reading: Reading, has_chalk: Bool) {
  var wheel = Replayed()
  var ms = 0
  var true_angle = 0.0

  live is_lit = reading.story() != :unlit

  // A wheel that wasn't lit is a blur, for which any speed and rate will do.
  live sighting = reading.sighting()
    else Sighting { speed: 0, spokes: reading.spokes, rate: lowest_rate }

  task turn {
    var last_frame = await Window.next_frame()
    loop {
      now = await Window.next_frame()
      step = frame_ms(last_frame, now)
      last_frame = now
      @ms += step
      @wheel.advance(@sighting, @is_lit, step)
      @true_angle += gauge_turn(reading, step)
    }
  }

  fn paint_seen(canvas: HTMLCanvasElement) {
    await paint_each_frame(canvas, (pen, size, _) => {
      look = @wheel.look()
      flywheel.draw_close_up(pen, size, look.brightness(), @ms, () => {
        flywheel.draw_spokes(pen, reading.spokes, look, look.brightness())
      })
    })
  }

  fn paint_true(canvas: HTMLCanvasElement) {
    await paint_each_frame(canvas, (pen, size, _) => flywheel.draw_gauge(pen, size, @true_angle))
  }

  <div class="replay">
    <figure class="seen">
      <canvas
        role="img"
        aria-label="The wheel as it looked"
        on.mount={await paint_seen(element)}
      ></canvas>
      <figcaption><small>"You saw "</small><b>{what_was_seen(reading)}</b></figcaption>
    </figure>
    <figure class="truth">
      <canvas role="img" aria-label="Its true drift" on.mount={await paint_true(element)}></canvas>
      <figcaption><small>"It was "</small><b>{what_was_true(reading)}</b></figcaption>
    </figure>
    <p class.fooled={reading.story() == :false_standstill}>
      {explanation(reading, @sighting, has_chalk)}
    </p>
  </div>
}

// The angle that the gauge's hand goes through in a frame.
fn gauge_turn(reading: Reading, ms: FrameMs) -> F64 {
  if reading.is_loose() { return 0.0 }
  tau * F64(reading.error() * ms) / F64(one_rpm * 60_000)
}

fn what_was_seen(reading: Reading) -> Text {
  if reading.is_loose() { return "a fallen wheel" }
  sighting = reading.sighting() else return "a blur"
  speed = sighting.apparent_speed()
  if words.rpm(speed) == "0" { return "a standstill" }
  "{words.rpm(speed)} rpm {if speed > 0 { "forward" } else { "backward" }}"
}

fn what_was_true(reading: Reading) -> Text {
  if reading.is_loose() { return "stopped" }
  if words.rpm(reading.error()) == "0" { return "dead on" }
  "{words.rpm(reading.error())} rpm {if reading.error() > 0 { "fast" } else { "slow" }}"
}

fn gaps_a_flash(sighting: Sighting) -> Text {
  (F64(sighting.speed * sighting.spokes) / F64(sighting.rate * one_rpm)).to_fixed(2)
}

fn explanation(reading: Reading, sighting: Sighting, has_chalk: Bool) -> Text {
  proper = gaps_a_flash(Sighting { ..sighting, speed: reading.posted_rpm * one_rpm })
  sums =
    "At {sighting.rate} flashes a minute, {gaps_a_flash(sighting)} spokes went by between flashes. "
      + "At the posted speed it would be {proper}."

  match reading.story() {
    :loose => "The wheel had shaken loose."
    :unlit => "The lamp wasn't on this wheel. Point at the chart to see another moment."
    :false_standstill => "A false standstill. {sums} Any whole number looks still."
    :mistuned if has_chalk => "The lamp was off its marks, so even a true wheel would drift. {sums}"
    :mistuned =>
      "The rate didn't divide posted speed × spokes, so even a true wheel would drift. {sums}"
    :truthful => "The lamp told the truth. {sums}"
    :miscounted => "Your eye followed the wrong spoke. {sums}"
  }
}

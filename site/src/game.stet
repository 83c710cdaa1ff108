// The state of the game, and the frames that move it on.
import ./rules/scene { FrameMs, Scene, longest_frame_ms }
import ./rules/shifts { Shift }

pub var mill = Shift.dozen.deal(1)
pub var scene = Scene(@mill)

pub fn carry_lamp(stand: Int) { @mill.carry_lamp(stand) }

task run_frames {
  var last_frame = await Window.next_frame()
  loop {
    now = await Window.next_frame()

    // Rounding the times, and not their difference, keeps the clock from running slow.
    advance((now.round() - last_frame.round()).to_int_clamped(0, longest_frame_ms))
    last_frame = now
  }
}

fn advance(ms: FrameMs) { @scene.advance(@mill, ms) }

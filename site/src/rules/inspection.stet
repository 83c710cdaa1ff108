// The inspection sheet, which tells the player how each wheel did.
import fields
import ./review { Trace }
import ./strobe { one_rpm }
import ./wheel { Wheel, ticks_a_second }

pub table Verdict | label: Str {
  passed          | "Passed"
  fast            | "Too fast"
  slow            | "Too slow"
  loose           | "Loose"
}

// One row of the sheet. `wheel` is the number on its plate, and its times are in seconds.
pub data Finding { wheel: Int, posted: Int, speed: Int, fell: Int?, fooled: Int, verdict: Verdict }
pub Finding is fields.Fields

// The verdict that's due, which can't depend on anything but these two speeds.
spec fn deserved(posted_rpm: Int, speed: Int) -> Verdict {
  if speed == 0 { return :loose }
  if speed < (posted_rpm - 3) * 1000 { return :slow }
  if speed > (posted_rpm + 3) * 1000 { :fast } else { :passed }
}

pub fn sheet(traces: [Trace]) -> List<Finding> {
  claim result.size == traces.size

  // Each row is about its own wheel, and judges it on its true speed alone.
  claim every stand, row in result {
    wheel = traces[stand].stay.wheel
    row.wheel == stand + 1
      and row.posted == wheel.posted_rpm
      and row.verdict == deserved(wheel.posted_rpm, wheel.speed)
  }

  // The speed that's shown is true to a tenth of an rpm, and deserves the verdict beside it.
  claim every stand, row in result {
    row.speed % 100 == 0
      and (row.speed - traces[stand].stay.wheel.speed).abs() < 100
      and row.verdict == deserved(row.posted, row.speed)
  }

  // It gives the time of a fall just if the wheel is loose.
  claim every stand, row in result {
    (row.fell is not none) == (row.verdict == :loose)
      and row.fell == traces[stand].stay.fell.map(tick => tick / 20)
  }

  List.filled_by(traces.size, stand => finding(stand, traces[stand]))
}

fn finding(stand: Int, trace: Trace) -> Finding {
  Finding {
    wheel: stand + 1,
    posted: trace.stay.wheel.posted_rpm,
    speed: rounded_speed(trace.stay.wheel),
    fell: trace.stay.fell.map(tick => tick / ticks_a_second),
    fooled: trace.seconds_fooled(),
    verdict: verdict_on(trace.stay.wheel),
  }
}

// This rounds away from the posted speed, or a wheel that fails by a hair would seem to pass.
fn rounded_speed(wheel: Wheel) -> Int {
  tenth = one_rpm / 10
  tenth * if wheel.error() > 0 { wheel.speed.ceil_div(tenth) } else { wheel.speed / tenth }
}

fn verdict_on(wheel: Wheel) -> Verdict {
  if wheel.passes() { return :passed }
  if wheel.is_loose() { return :loose }
  if wheel.error() > 0 { :fast } else { :slow }
}

// The inspection sheet, which tells the player how each wheel did.
import fields
import ./review { Trace }
import ./stand { Pay }
import ./strobe { one_rpm }
import ./wheel { Wheel, ticks_a_second }

pub table Verdict | label: Str {
  passed          | "Passed"
  fast            | "Too fast"
  slow            | "Too slow"
  loose           | "Loose"
}

// One row of the sheet. `index` is its place there before any sorting, which is also its trace's.
// Its times are in seconds. Only Piecework shows `signed` and `pay`.
pub data Finding {
  index: Int,
  name: Text,
  posted: Int,
  speed: Int,
  fell: Int?,
  fooled: Int,
  verdict: Verdict,
  signed: Int?,
  pay: Pay,
}

pub Finding is fields.Fields

// The verdict that's due, which can't depend on anything but these two speeds.
spec fn deserved(posted_rpm: Int, speed: Int) -> Verdict {
  if speed == 0 { return :loose }
  if speed < (posted_rpm - 3) * 1000 { return :slow }
  if speed > (posted_rpm + 3) * 1000 { :fast } else { :passed }
}

pub fn sheet(traces: [Trace]) -> List<Finding> {
  claim result.size == traces.size

  // Each row is about its own wheel, and judges it on its true speed alone.
  claim every index, row in result {
    wheel = traces[index].stay.wheel
    row.index == index
      and row.name == traces[index].name
      and row.posted == wheel.posted_rpm
      and row.verdict == deserved(wheel.posted_rpm, wheel.speed)
  }

  // The speed that's shown is true to a tenth of an rpm, and deserves the verdict beside it.
  claim every index, row in result {
    row.speed % 100 == 0
      and (row.speed - traces[index].stay.wheel.speed).abs() < 100
      and row.verdict == deserved(row.posted, row.speed)
  }

  // It gives the time of a fall just if the wheel is loose.
  claim every index, row in result {
    (row.fell is not none) == (row.verdict == :loose)
      and row.fell == traces[index].stay.fell.map(tick => tick / 20)
  }

  // A signed wheel earns a shilling if it passes, and costs two if it fails. So does a loose one.
  claim every index, row in result {
    row.signed == traces[index].stay.signing.map(signing => signing.tick / 20)
      and (row.pay == 1) == (row.signed is not none and row.verdict == :passed)
      and (row.pay == 0) == (row.signed is none and row.verdict != :loose)
      and row.pay is 1 | 0 | -2
  }

  List.filled_by(traces.size, index => finding(index, traces[index]))
}

// What a sheet of Piecework comes to. `passed` counts only signed wheels.
pub data Tally { pay: Int, signed: Size, passed: Size }

pub fn tally(rows: [Finding]) -> Tally {
  Tally {
    pay: rows.sum(row => row.pay),
    signed: rows.count(row => row.signed is not none),
    passed: rows.count(row => row.signed is not none and row.verdict == :passed),
  }
}

// The rows add up to the pay, which is just what the signings and the falls come to.
pub proof fn the_rows_add_up(traces: [Trace]) {
  claim if sheet(traces) returns rows {
    (total, fallen) = (tally(rows), rows.count(row => row.verdict == :loose))
    total.pay == rows.sum(row => row.pay)
      and total.pay == total.passed - 2 * (total.signed - total.passed + fallen)
  }
}

fn finding(index: Int, trace: Trace) -> Finding {
  Finding {
    index,
    name: trace.name,
    posted: trace.stay.wheel.posted_rpm,
    speed: rounded_speed(trace.stay.wheel),
    fell: trace.stay.fell.map(tick => tick / ticks_a_second),
    fooled: trace.seconds_fooled(),
    verdict: verdict_on(trace.stay.wheel),
    signed: trace.stay.signing.map(signing => signing.tick / ticks_a_second),
    pay: trace.stay.pay(),
  }
}

// This rounds away from the posted speed, or a wheel that fails by a hair would seem to pass.
fn rounded_speed(wheel: Wheel) -> Int {
  tenth = one_rpm / 10
  tenth * if wheel.error() > 0 { wheel.speed.ceil_div(tenth) } else { wheel.speed / tenth }
}

fn verdict_on(wheel: Wheel) -> Verdict {
  if wheel.passes() { return :passed }
  if wheel.is_loose() { return :loose }
  if wheel.error() > 0 { :fast } else { :slow }
}

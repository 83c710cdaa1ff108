// The shifts that a player can work, and how each one's wheels and faults are dealt.
import random { Rng }
import ./chalk
import ./mill { Fault, Mill }
import ./stand { empty_seconds }
import ./strobe { Rate, Spokes }
import ./wheel { Cause, PostedRpm, Wear, Wheel, most_drift_rpm }

pub table Shift | title: Str | wheels: Size | seconds: u16 | top_rate: Rate | faults: Size
    | wear: Wear {
  apprentice | "The apprentice" | 3  | 240 | 900  | 0  | 1
  morning    | "Morning shift"  | 6  | 180 | 1200 | 5  | 3
  dozen      | "The full dozen" | 12 | 240 | 1000 | 9  | 3
  old_lamp   | "The old lamp"   | 12 | 270 | 700  | 9  | 3
  night      | "Night shift"    | 12 | 300 | 1200 | 10 | 3
  piecework  | "Piecework"      | 6  | 300 | 1000 | 5  | 3
}

pub fn Shift.has_chalk(self) -> Bool { self != :night }

pub fn Shift.next(self) -> Shift? { Shift.all.get(Int(self) + 1) }

// These have many divisors, so that every wheel gets its chalk marks.
const posted_speeds: List<PostedRpm> = [720, 840, 900, 960, 1080, 1200, 1260, 1440, 1680, 1800]
const spoke_counts: List<Spokes> = [5, 6, 8, 10, 12, 16, 7, 9, 14, 15, 12, 16]

// No fault starts this near either end of a shift, so there's time to deal with every one.
const quiet_start = 25
const quiet_end = 45

// The same seed always deals the same shift.
pub fn Shift.deal(self, seed: Int) -> Mill {
  var rng = random.new(seed)
  if self == :piecework { return @deal_piecework(edit rng) }
  wheels = if self == :apprentice { lesson_wheels(@wear) } else { @deal_wheels(edit rng) }
  Mill(wheels, @deal_faults(edit rng), @top_rate, @seconds)
}

// One wheel runs fast, one runs slow, and one stands still at its posted rate though it's wrong.
fn lesson_wheels(wear: Wear) -> List<Wheel> {
  [Wheel(720, 4, 12, wear), Wheel(900, 6, -23, wear), Wheel(600, 12, 50, wear)]
}

// A third of the wheels start at a false standstill, a third sound, and the rest a little off.
fn Shift.deal_wheels(self, edit rng: Rng) -> List<Wheel> {
  var wheels = List<Wheel>(), traps = 0
  for spokes in rng.sample(spoke_counts[..@wheels], @wheels) {
    posted_rpm = posted_speeds[rng.below(posted_speeds.size)]
    var size = 0
    if traps < @wheels / 3 and false_standstill_rpm(posted_rpm, spokes, @top_rate) is some(rpm) {
      size = rpm
      traps += 1
    } else if wheels.count(wheel => wheel.passes()) >= @wheels / 3 {
      size = rng.between(8, 30)
    }

    wheels.push(Wheel(posted_rpm, spokes, if rng.chance(0.5) { size } else { -size }, @wear))
  }

  rng.shuffle(edit wheels)
  wheels
}

// Every queue is dealt before the shift begins, so nothing that the player does can change it. Each
// is as good as endless, since it has a wheel for every time that its stand could be filled.
fn Shift.deal_piecework(self, edit rng: Rng) -> Mill {
  patterns = trap_patterns(@top_rate)
  var wheels = List<Wheel>(), queues = List<List<Wheel>>()
  for _ in 0..@wheels {
    wheels.push(deal_piece(edit rng, patterns, @wear))
    queues.push(
      List.filled_by(
        Int(@seconds).ceil_div(empty_seconds),
        _ => deal_piece(edit rng, patterns, @wear),
      )
    )
  }

  Mill(wheels, @deal_faults(edit rng), @top_rate, @seconds, queues: queues)
}

// A kind of wheel, which stands falsely still when it's `trap_rpm` from its posted speed.
data Pattern { posted_rpm: PostedRpm, spokes: Spokes, trap_rpm: Int }

fn trap_patterns(top_rate: Rate) -> List<Pattern> {
  posted_speeds.flat_map(posted_rpm => spoke_counts.filter_map(spokes => {
    Pattern { posted_rpm, spokes, trap_rpm: try false_standstill_rpm(posted_rpm, spokes, top_rate) }
  }))
}

// Any pattern is as likely to be sound, a little off or a trap, so a plate gives nothing away.
fn deal_piece(edit rng: Rng, patterns: [Pattern], wear: Wear) -> Wheel {
  pattern = patterns[rng.below(patterns.size)]
  size = match rng.below(3) {
    0 => 0
    1 => rng.between(8, 30)
    else => pattern.trap_rpm
  }

  Wheel(pattern.posted_rpm, pattern.spokes, if rng.chance(0.5) { size } else { -size }, wear)
}

// An error that stands perfectly still at a chalk mark, if a wheel can drift that far. Players
// reach for the highest mark, so this does too.
fn false_standstill_rpm(posted_rpm: PostedRpm, spokes: Spokes, top_rate: Rate) -> Int? {
  marks = chalk.marks(posted_rpm, spokes, top_rate)
  rate = try marks.last_where(it => it % spokes == 0 and it / spokes <= most_drift_rpm)
  rate / spokes
}

// Faults come at a steady pace, and each strikes a different wheel.
fn Shift.deal_faults(self, edit rng: Rng) -> List<Fault> {
  var faults = List<Fault>()
  for index, stand in rng.sample(List.filled_by(@wheels, stand => stand), @faults) {
    gap = (@seconds - quiet_start - quiet_end) / @faults
    second = quiet_start + index * gap + rng.below(gap)
    faults.push(Fault { second, stand, cause: deal_cause(edit rng), rpm: rng.between(12, 60) })
  }

  faults
}

fn deal_cause(edit rng: Rng) -> Cause {
  match rng.below(6) {
    0 | 1 => :belt_slips
    2 | 3 => :bearing_drags
    4 => :belt_grips
    else => :bearing_frees
  }
}

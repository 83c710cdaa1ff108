// The state of the game, and the frames that move it on.
import widgets/dialog
import ./noises
import ./records
import ./rules/chalk
import ./rules/inspection
import ./rules/mill { Mill }
import ./rules/review { Trace, traces_of }
import ./rules/screen/frame { FrameMs, frame_ms, hurried_pace }
import ./rules/screen/scene { Scene }
import ./rules/shifts { Shift }
import ./rules/strobe { Rate }
import ./rules/wheel { ticks_a_second }

const tick_ms = 1000 / ticks_a_second

// `clocking_out` lasts while the player is asked whether they mean it.
pub type Phase = lobby | working | paused | clocking_out | report

pub var phase = Phase.lobby
pub var shift = Shift.dozen
pub var mill = showpiece()
pub var scene = Scene(@mill)
pub var is_hurried = false
var seed = 0

// Each wheel's story in the shift that finished last.
pub var traces = List<Trace>()
pub live findings = inspection.sheet(@traces)
pub live tally = inspection.tally(@findings)

// Time that has been shown, but doesn't yet add up to a tick.
var spare_ms = 0

// These two change only with the lit wheel, so the marks aren't searched for on every tick.
live lit_posted_rpm = @mill.lit_wheel().posted_rpm
live lit_spokes = @mill.lit_wheel().spokes

pub live chalk_marks: List<Rate> = if @shift.has_chalk() {
  chalk.marks(@lit_posted_rpm, @lit_spokes, @shift.top_rate)
} else {
  []
}

// In the lobby the clock stands still, and the lamp tunes itself to whichever wheel it's on.
fn showpiece() -> Mill {
  var shown = Shift.dozen.deal(7)
  show_off(edit shown, 5)
  shown
}

fn show_off(edit shown: Mill, stand: Int) {
  shown.carry_lamp(stand)
  marks = chalk.marks(shown.lit_wheel().posted_rpm, shown.lit_wheel().spokes, shown.top_rate)
  if marks.last() is some(rate) { shown.set_rate(rate) }
}

pub fn start(chosen: Shift) {
  @shift = chosen
  @seed = Random.below(1_000_000)
  retry()
}

pub fn retry() { open(@shift.deal(@seed), :working) }

pub fn leave() { open(showpiece(), :lobby) }

fn open(take fresh: Mill, next: Phase) {
  @scene = Scene(fresh)
  @mill = fresh
  @spare_ms = 0
  @is_hurried = false
  @phase = next
}

pub fn toggle_hurry() {
  if @phase == :working { @is_hurried = not @is_hurried }
}

pub fn pause() { @phase = :paused }

pub fn resume() { @phase = :working }

pub action clock_out() {
  skip if running

  @phase = :clocking_out
  risk = if @mill.is_piecework {
    " Each one that shakes loose will cost two shillings."
  } else {
    ""
  }

  is_sure = await dialog.confirm(
    "Clock out early?",
    detail: "The wheels will run unwatched until the whistle, and then be inspected.{risk}",
    accept: "Go to inspection",
    decline: "Keep working",
  )

  if is_sure { finish() } else { @phase = :working }
}

// The pause screen stays open under the question.
pub action abandon() {
  skip if running

  is_sure = await dialog.confirm(
    "Abandon this shift?",
    detail: "Your work so far will be lost, and no result will be recorded.",
    accept: "Abandon it",
    decline: "Keep the shift",
    is_destructive: true,
  )

  if is_sure { leave() }
}

fn finish() {
  @mill.clock_out()
  @traces = traces_of(@mill)
  @phase = :report
  noises.play(:whistle)
  if @mill.is_piecework {
    records.note_pay(@tally.pay)
  } else {
    records.note(@shift, @mill.passed())
  }
}

pub fn carry_lamp(stand: Int) {
  if @phase == :lobby { show_off(edit @mill, stand) } else { @mill.carry_lamp(stand) }
}

// A slider that's held goes on sending values behind a dialog, so this and `set_brake` check.
pub fn set_rate(rate: Int) {
  if @phase == :working { @mill.set_rate(rate) }
}

pub fn turn_dial(change: Int) { set_rate(@mill.lamp.rate + change) }

pub fn set_brake(notches: Int) {
  if @phase != :working or @mill.lit_stand().is_empty() { return }
  @mill.set_brake(notches)
  noises.play(:ratchet)
}

pub fn turn_brake(change: Int) { set_brake(@mill.lit_wheel().brake + change) }

pub fn sign_off() {
  // Every signing sounds the same.
  claim before noises.play(noise) { noise == :stamp }

  if @phase != :working or not @mill.can_sign() { return }
  @mill.sign_off()
  noises.play(:stamp)
}

task run_frames {
  run while @phase != :report

  var last_frame = await Window.next_frame()
  loop {
    now = await Window.next_frame()
    advance(frame_ms(last_frame, now))
    last_frame = now
  }
}

fn advance(ms: FrameMs) {
  mill_ms = @scene.advance(@mill, ms, pace: if @is_hurried { hurried_pace } else { 1 })
  if @phase != :working { return }
  @spare_ms += mill_ms
  if @spare_ms >= tick_ms { run_mill(@spare_ms / tick_ms) }
  @spare_ms %= tick_ms
  if @mill.is_over() { finish() }
}

// Moves the mill on. Any new trouble makes its noise, and ends both the frame and a hurry.
fn run_mill(ticks: Size) {
  troubles = @mill.run(ticks)
  for trouble in troubles {
    @is_hurried = false
    noises.play(match trouble {
      :fall => :clang
      :noise(cause) => if cause.is_belt { :squeal } else { :groan }
    })
  }
}

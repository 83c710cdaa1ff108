// The inspector's report on a finished shift.
import extra/data_table { column }
import ./game
import ./hindsight { Hindsight }
import ./rules/review { Trace, total_seconds_fooled, total_seconds_watched }
import ./words

// A false standstill that cost a wheel comes first, then any other, and then time spent watching.
fn interest(trace: Trace) -> (Bool, Int, Int) {
  fooled = trace.seconds_fooled()
  (fooled > 0 and not trace.stay.wheel.passes(), fooled, trace.seconds_watched())
}

fn most_telling_row() -> Int {
  rows = List.filled_by(game.traces.size, row => row)
  rows.max_by(row => interest(game.traces[row])) else panic("a shift has wheels")
}

pub view Report() {
  var charted = most_telling_row()

  fn show_chart(row: Int) {
    @charted = row
    Window.scroll_into_view("hindsight")
  }

  <div class="report" class.piecework={game.mill.is_piecework}>
    <Summary/>
    <Hindsight key={@charted} row={@charted}/>
    <section class="panel sheet">
      <h3>"Inspection sheet"</h3>
      <p>
        "Speeds are in rpm"
        if game.mill.is_piecework { ", pay in shillings" }
        ". Pick a wheel to see its chart."
      </p>
      <Findings charted={@charted} on.choose={show_chart(value)}/>
    </section>
  </div>
}

view Summary() {
  live fooled = total_seconds_fooled(game.traces)
  live watched = total_seconds_watched(game.traces)

  <header>
    <hgroup>
      <h2 tabindex="-1" autofocus>
        if game.mill.is_piecework {
          "Pay: {words.shillings(game.tally.pay)}. "
          signed = game.tally.signed.with_noun("signed wheel", "signed wheels")
          <span>"{game.tally.passed} of {signed} passed"</span>
        } else {
          "{game.mill.passed()} of {game.mill.stands.size} wheels passed"
        }
      </h2>
      <p>
        "{game.shift.title}. You watched for {@watched} s, and "
        if @fooled == 0 {
          "saw no false standstill."
        } else {
          "saw a false standstill for {@fooled} s."
        }
      </p>
    </hgroup>
    <div class="row">
      <button class="ghost" on.click={game.leave()}>"All shifts"</button>
      <button on.click={game.retry()}>"Same wheels again"</button>
      if game.shift.next() is some(next) {
        <button class="primary" on.click={game.start(next)}>"Next: {next.title}"</button>
      }
    </div>
  </header>
}

view Findings(charted: Int, on.choose: Int) {
  live is_piecework = game.mill.is_piecework

  // "Wheel" shows a name but sorts by the index, so that 1-10 comes after 1-9.
  live columns = [
    column("index", "Wheel"),
    column("posted", "Posted"),
    column("speed", "True"),
    column("fooled", "Fooled"),
    column("verdict", "Verdict", cell_class: "verdict"),
    column("signed", "Signed", hidden: not @is_piecework),
    column("pay", "Pay", hidden: not @is_piecework),
  ]

  // However many rows there are, they're on one page. Piecework's scroll under their header.
  var query = data_table.Query { page_size: game.findings.size }
  live table =
    data_table.table(game.findings, it => it.name, @columns, @query, on.query: @query = value)

  <data_table.Table
    table={@table}
    label="Speeds at inspection, in rpm"
    cards={false}
    class="findings"
  >
    // A header gets its cells' class too, on its button.
    view header(index, heading) {
      <data_table.Header table={@table} index={index} column={heading} class={heading.cell_class}/>
    }
    view cell(row, field) {
      match field {
        "index" => <button
          class="plain row-link"
          aria-label="Chart wheel {row.name}"
          aria-current={if row.index == charted { "true" } else { none }}
          on.click={on.choose(row.index)}
        >
          "{row.name}"
        </button>
        "posted" => "{row.posted}"
        "speed" => if row.fell is some(second) {
          <span class="fell">"Fell at {words.clock(second)}"</span>
        } else {
          "{words.rpm(row.speed)}"
        }
        "fooled" => <span class.muted={row.fooled == 0}>"{row.fooled} s"</span>
        "signed" => if row.signed is some(second) {
          "{words.clock(second)}"
        } else {
          <span class="muted">"No"</span>
        }
        "pay" => <span class.muted={row.pay == 0}>{words.gain(row.pay)}</span>
        else => <span
          class="badge"
          class.success={row.verdict == :passed}
          class.danger={row.verdict != :passed}
        >
          {row.verdict.label}
        </span>
      }
    }
  </data_table.Table>
}

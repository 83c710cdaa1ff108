// The foreman chalks each stand with the lamp rates that should hold its wheel still.
import ./strobe { Rate, Sighting, Spokes, lowest_rate, one_rpm }
import ./wheel { PostedRpm }

pub const most_marks = 4

// The highest such rates that the lamp can reach, in rising order. A higher rate is harder to fool.
pub fn marks(posted_rpm: PostedRpm, spokes: Spokes, top_rate: Rate) -> List<Rate> {
  claim every rate in result {
    rate <= top_rate and Sighting { speed: posted_rpm * one_rpm, spokes, rate }.stands_still()
  }

  // No such rate is left out, unless there are four marks already.
  claim result.size == 4 or every rate: Rate {
    if rate <= top_rate and Sighting { speed: posted_rpm * one_rpm, spokes, rate }.stands_still() {
      result.has(rate)
    }
  }

  var found = List<Rate>()
  for rate in reverse lowest_rate..=top_rate {
    invariant found.size <= 4
    invariant found.size == 4 or every higher in rate + 1..=top_rate {
      if Sighting { speed: posted_rpm * one_rpm, spokes, rate: higher }.stands_still() {
        found.has(higher)
      }
    }

    at_posted = Sighting { speed: posted_rpm * one_rpm, spokes, rate }
    if found.size < most_marks and at_posted.stands_still() { found.insert(0, rate) }
  }

  found
}

expect marks(600, 12, 900) == [600, 720, 800, 900]
expect marks(720, 4, 900) == [360, 480, 576, 720]

// The player's best result in each shift, which the browser keeps.
import json { Json }
import storage
import ./rules/shifts { Shift }

// The keys are the shifts' names. Piecework has a best pay instead.
data Records { most_passed: Map<Text, Size> = Map(), best_pay: Int? = none }
Records is Json

live saved = storage.slot("records", Records {})

pub fn best(shift: Shift) -> Size? { @saved.value.most_passed.get(shift.name) }

pub live best_pay: Int? = @saved.value.best_pay

// The first shift in which the player has yet to save every wheel. Piecework is never finished.
pub live suggested: Shift? = Shift.all.first_where(shift => best(shift) != shift.wheels)

pub fn note(shift: Shift, passed: Size) {
  @saved.change(it => {
    it.most_passed[shift.name] = max(passed, it.most_passed.get(shift.name) else 0)
  })
}

pub fn note_pay(pay: Int) { @saved.change(it => it.add_pay(pay)) }

fn Records.add_pay(edit self, pay: Int) {
  claim @best_pay == if old @best_pay is some(best) and best > pay { best } else { pay }
  claim identical(@most_passed, old @most_passed)

  @best_pay = max(pay, @best_pay else pay)
}

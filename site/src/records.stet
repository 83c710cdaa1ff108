// The player's best result in each shift, which the browser keeps.
import json { Json }
import storage
import ./rules/shifts { Shift }

// The keys are the shifts' names.
data Records { most_passed: Map<Text, Size> = Map() }
Records is Json

live saved = storage.slot("records", Records {})

pub fn best(shift: Shift) -> Size? { @saved.value.most_passed.get(shift.name) }

// The first shift in which the player has yet to save every wheel.
pub live suggested: Shift? = Shift.all.first_where(shift => best(shift) != shift.wheels)

pub fn note(shift: Shift, passed: Size) {
  @saved.change(it => {
    it.most_passed[shift.name] = max(passed, it.most_passed.get(shift.name) else 0)
  })
}

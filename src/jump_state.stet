// What's known of whether one path jumps. It's only kept for a row that has a count on jump.
import big { Integer }
import ./syntax { ExprId, Site }

// A path is `unsure` once it has been through code that may or may not jump.
pub type Course = stays | jumps | unsure(Site)

// Whose code a path is in. A jump in code that's nobody's doesn't count. Outside the cases, code
// that's under a test of the opcode is `tested`, or `unclear` if it may not be this instruction's.
pub type Attribution = nobody | tested | unclear | handler

// It's `blurred` once the path may have forgotten a variable that held a step.
pub data JumpState { attribution: Attribution, course: Course = :stays, is_blurred: Bool = false }

// Adds what the code at `site` does.
pub fn JumpState.add(edit self, course: Course, site: Site) {
  // One jump is enough, whatever comes before or after it, and nothing else makes a path jump.
  claim (@course is :jumps)
    == (old @course is :jumps or (course is :jumps and @attribution is :tested | :handler))

  // A path is only taken not to jump if none of its own code may have.
  claim (@course is :stays)
    == (old @course is :stays and (course is :stays or @attribution is :nobody))
  claim @attribution == old @attribution

  if @attribution is :nobody or course is :stays { return }
  own = if @attribution is :unclear { Course.unsure(site) } else { course }
  if own is :jumps or @course is :stays { @course = own }
}

// What a value has to do with the program counter. `constant` may be one whose number isn't known,
// as when it's imported.
pub type Clue = reading(Reading) | constant | pointer(Match)

// How sure it is that something is a counter.
pub type Match = sure | possible

// A counter, and a constant more. It's `stale` once the counter may have changed, or its spelling
// may have come to mean another.
pub data Reading {
  source: (ExprId, Text)?,  // What read it, and its spelling. It's none for a store's own target.
  added: Integer?,          // This is none if it isn't known.
  is_stale: Bool = false,
}

// Says what a store of this value to the counter that's spelled `target` does. `is_other` says that
// the reading is surely of another counter.
pub fn course_of_store(target: Str, value: Reading?, is_other: Bool, site: Site) -> Course {
  if value is not some(reading) or is_other { return :jumps }
  added = reading.added else return :unsure(site)
  if added.sign() < 0 { return :jumps }
  (_, spelling) = reading.source else return :stays
  if spelling == target and not reading.is_stale { return :stays }

  // To put back a copy is to jump, but a copy with more added may be just ahead.
  if added.is_zero() { :jumps } else { :unsure(site) }
}

// What's known of whether one path jumps. It's only kept for a row that has a count on jump.
import big { Integer }
import ./syntax { ExprId, Site }

// A path is `unsure` once it has been through code that may or may not jump.
pub type Course = stays | jumps | unsure(Site)

// Whose code a path is in. A jump in code that's nobody's doesn't count.
pub type Charge = nobody | handler

pub data Flow { charge: Charge, course: Course = :stays }

// Adds what one piece of code does.
pub fn Flow.add(edit self, course: Course) {
  if @charge is :nobody { return }
  if course is :jumps or @course is :stays { @course = course }
}

// What a value has to do with the program counter.
pub type Clue = reading(Reading)

// What a counter was when `source` read it, and a constant more. It's `stale` once the counter may
// have changed, or its spelling may have come to mean another.
pub data Reading { source: ExprId, spelling: Text, added: Integer, is_stale: Bool = false }

// Says what a store of this value to the counter that's spelled `target` does. `is_other` says that
// the reading is surely of another counter.
pub fn course_of_store(target: Str, value: Reading?, is_other: Bool, site: Site) -> Course {
  reading = value else return :jumps
  if reading.added.sign() < 0 or is_other { return :jumps }
  if reading.spelling == target and not reading.is_stale { return :stays }

  // To put back a copy is to jump, but a copy with more added may be just ahead.
  if reading.added.is_zero() { :jumps } else { :unsure(site) }
}

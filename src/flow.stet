// What's known of whether one path jumps. It's only kept for a row that has a count on jump.
import ./syntax { Site }

// A path is `unsure` once it has been through code that may or may not jump.
pub type Course = stays | jumps | unsure(Site)

// Whose code a path is in. A jump in code that's nobody's doesn't count.
pub type Charge = nobody | handler

pub data Flow { charge: Charge, course: Course = :stays }

// Adds what one piece of code does.
pub fn Flow.add(edit self, course: Course) {
  if @charge is :nobody { return }
  if course is :jumps or @course is :stays { @course = course }
}

// What's known of whether one path jumps. It's only kept for a row that has a count on jump.

pub type Course = stays | jumps

// Whose code a path is in. A jump in code that's nobody's doesn't count.
pub type Charge = nobody | handler

pub data Flow { charge: Charge, course: Course = :stays }

pub fn Flow.jump(edit self) {
  if @charge is :handler { @course = :jumps }
}

// How far a path has got with its instruction, in one round of the interpreter's loop.
import ./syntax { Site }

// The first three are before the dispatch switch.
pub type Stage =
  | common                             // The opcode has had no say in the path's being here.
  | shortcut                           // A test of the opcode has brought this instruction here.
  | guessed_shortcut(condition: Site)  // So has this one, if it goes the way that the path took.
  | dispatched                         // The instruction's own handler has begun.

pub type Progress {
  pub readonly stage: Stage,
  // Whether the operand's variable will hold the operand once the decoding is over. A path that
  // falls through to the switch before then never gets it, and stays apart from those that did.
  pub readonly is_decoding: Bool,
}

// A clause is entered at the start of its round, and a registry's handler once it's dispatched.
pub fn Progress.new(is_clause: Bool) -> Progress {
  Progress { stage: if is_clause { :common } else { :dispatched }, is_decoding: false }
}

pub fn Progress.is_dispatched(self) -> Bool { @stage is :dispatched }

// There's no going back before the switch, so this and the next do nothing after it.
pub fn Progress.move_to(edit self, stage: Stage) {
  if not @is_dispatched() { @stage = stage }
}

pub fn Progress.set_decoding(edit self, is_decoding: Bool) {
  if not @is_dispatched() { @is_decoding = is_decoding }
}

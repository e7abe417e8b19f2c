// The reasons that a path may be followed no further, and the words for each.
import ./members { Member }

pub type GapReason =
  // Uses of the stack
  | no_formula
  | whole_stack
  | other_machine
  | unordered
  | kept_view
  | replaced_stack
  | changed_operand
  | exposed_member(Member)
  | exposed_function
  // Code that isn't followed
  | unread_call
  | recursion
  | recovery
  | uncounted_loop
  | go_to
  | unsupported(construct: Text)
  | too_long
  | too_many_paths
  // Dispatch
  | computed_handler
  | replaced_handler
  | stray_test
  | meddling_iterator
  | skipped_switch
  | no_case_after_change
  | no_case_after_jump

// Continues a sentence that begins with the code at the gap.
pub table wording(reason: GapReason) -> Text {
  :no_formula             => "goes to a depth that has no formula"
  :whole_stack            => "uses the whole stack, and not just its top"
  :other_machine          => "uses a stack that may not be this handler's"
  :unordered              => "changes the height beside a read of it, in an order that Go leaves open"
  :kept_view              => "may share memory with the stack or its height"
  :replaced_stack         => "replaces the stack"
  :changed_operand        => "may change the operand"
  :exposed_member(member) => "lets other code change `{member.show()}`"
  :exposed_function       => "lets other code use the stack"
  :unread_call            => "runs code that may use the stack"
  :recursion              => "is recursive, and uses the stack"
  :recovery               => "may recover from a panic partway through"
  :uncounted_loop         => "is a loop that can't be counted"
  :go_to                  => "is a jump that the audit doesn't follow"
  :unsupported(construct) => "is {construct}, which the audit doesn't follow"
  :too_long               => "takes too long to follow"
  :too_many_paths         => "has too many different paths"
  :computed_handler       => "has a handler that's computed at run time"
  :replaced_handler       => "may have its handlers replaced here"
  :stray_test             => "is in an interpreter loop that has no dispatch switch"
  :meddling_iterator      => "may use the stack between instructions"
  :skipped_switch         => "skips the dispatch switch after the height has changed"
  :no_case_after_change   => "has no case for it, and the height has changed"
  :no_case_after_jump     => "has no case for it, and it may have jumped"
}

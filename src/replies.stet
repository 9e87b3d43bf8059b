// The text of each reply, without its last newline. README.md lists them.
import error
import ./machine { Refusal }
import ./protocol { Fault }

pub fn for_fault(fault: Fault) -> Text {
  match fault {
    :empty_line => "ERR empty-line"
    :bad_character => "ERR bad-character"
    :unknown_command => "ERR unknown-command"
    :missing(field) => "ERR missing-field {field}"
    :bad(field) => "ERR bad-field {field}"
    :extra_field => "ERR extra-field"
  }
}

pub fn for_refusal(refusal: Refusal) -> Text {
  match refusal {
    :already_isolated => "ERR already-isolated"
    :not_isolated => "ERR not-isolated"
    :no_such_lock => "ERR no-such-lock"
    :not_your_lock(holder) => "ERR not-your-lock {holder}"
    :too_many_locks => "ERR too-many-locks"
  }
}

// For a failure of the server's own, such as a bad disk.
pub fn for_failure(failure: error.Error) -> Text {
  if failure.had_no_effect() { "ERR try-later" } else { "ERR unconfirmed" }
}

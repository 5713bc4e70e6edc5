// An entry that may be a mistake is refused with a warning, until a manager confirms it.
import calls

// What the manager is told. They confirm the entry by sending this back with it, so if its figures
// have changed by then, they're asked again.
pub type Warning = Text

// `code` is from share/refusals.stet, and tells the page which question to ask.
pub fn check_is_confirmed(warning: Warning?, confirmed: Warning?, code: Literal) {
  if warning is some(message) and confirmed != warning {
    fail calls.invalid(message).with_code(code)
  }
}

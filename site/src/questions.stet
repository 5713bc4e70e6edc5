// Asks before saving something that the server takes for a likely mistake.
import calls { CallError }
import widgets/dialog
import ../../src/warnings { Warning }

// `code` is that of the refusal which this answers, whose message is shown under the title.
pub data Question { code: Str, title: Text, accept: Str, decline: Str = "Go back" }

// Calls `save` with nothing confirmed. Each time that it's refused with the question's code, this
// asks, and calls it again with the warning that was accepted. That can happen more than once, if
// the warning's figures change meanwhile. Returns false if the person declines.
pub fn save_or_ask(question: Question, save: fn(Warning?) fails CallError) -> Bool {
  var confirmed: Warning? = none
  loop {
    await save(confirmed) catch refusal {
      if refusal.code != question.code { fail refusal }
      is_wanted = await dialog.confirm(
        question.title,
        detail: refusal.message,
        accept: question.accept,
        decline: question.decline,
      )

      if not is_wanted { return false }
      confirmed = refusal.message
      continue
    }

    return true
  }
}

// The cells of an entry that can be voided, which is a receipt or a cost.
import widgets/dialog
import ../../share/money { Usd, dollars }

pub view EntryAmount(amount: Usd, is_void: Bool) {
  if is_void { <del>{dollars(amount)}</del> } else { {dollars(amount)} }
}

// `when` says what voiding is for.
pub view VoidButton(noun: Str, when: Str, amount: Usd, is_void: Bool, may_void: Bool, on.void) {
  fn void() {
    question = "Void this {noun} for {dollars(amount)}?"
    detail = "Do this if {when}. It stays listed, but no longer counts."
    if await dialog.confirm(question, detail: detail, accept: "Void it", is_destructive: true) {
      await on.void()
    }
  }

  if is_void {
    <span class="badge">"Voided"</span>
  } else if may_void {
    <button class="small" aria-label="Void {dollars(amount)}" on.click={await void()}>
      "Void"
    </button>
  }
}

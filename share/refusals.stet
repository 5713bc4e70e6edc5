// The codes of the refusals that the page answers with a question.
pub const repeated_request = "repeated_request"
pub const more_than_due = "more_than_due"
pub const under_the_quote = "under_the_quote"

// Why a press is stopped by someone else's change, whether the server or the page notices it.
pub const may_be_the_same =
  "Someone has just changed this house's receipts. Check that this isn't the same payment."

pub const figures_have_changed =
  "The figures have changed since you saw them. Look again before you approve."

pub const repair_has_changed =
  "This repair has changed since you saw it. Look again before you save."

// Why a repair can't be withdrawn, which its dialog says before the server has to.
pub const settle_deposit_first = "This repair has a deposit. Take that back first if it was refunded, or enter it as the bill if the contractor keeps it."

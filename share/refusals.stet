// The codes of the refusals that the page answers with a question.
pub const repeated_request = "repeated_request"
pub const more_than_due = "more_than_due"

// The codes of the refusals that the page answers with a question.
pub const repeated_request = "repeated_request"

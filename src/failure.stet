// The ways that a run can fail.

// Each case holds the message for the user.
pub type Failure = bad_input(Text) | write_failed(Text)

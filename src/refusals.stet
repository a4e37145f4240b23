// Why no timeline can be written, in words for the user.
pub type Refusal =
  | unusable(Text)       // The command line or a file can't be used as it is.
  | contradiction(Text)  // No history fits all of the evidence.

// The one way in which a call is refused.

pub type Reason =
  | bad_history    // The numbering history is malformed, or contradicts itself.
  | bad_statement  // The statement can't be read, or has a range that isn't allowed.
  | not_published  // A statement or a shelf list names something that the history doesn't have.
  | bad_date       // A lookup asks for an impossible date.

pub data Problem { reason: Reason, message: Text }

pub Problem is Shown {
  fn text(self) -> Text { @message }
}

// Why something can't be done, in words for the operator. It may be printed, logged or saved, so it
// never quotes a volunteer's row.
pub data Problem { message: Text }

pub fn Problem.new(take message: Text) -> Problem { Problem { message } }

pub Problem is Shown {
  fn text(self) -> Text { @message }
}

// Why a request was rejected. The client gets "ERR", the reason's name and the subject.
pub type Reason =
  | unknown  // There's no such command.
  | syntax   // An argument is missing, extra, malformed or out of range.
  | denied   // The token is wrong, or its role may not send this command.
  | exists   // That name has been used already.

// The subject is the product, coupon or other thing at fault, if there is one.
pub data Rejection { reason: Reason, subject: Text = "" }

pub fn reject(reason: Reason, subject: Str = "") -> never fails Rejection {
  fail Rejection { reason, subject }
}

pub fn Rejection.line(self) -> Text { "ERR {@reason.name} {@subject}".trim_end() }

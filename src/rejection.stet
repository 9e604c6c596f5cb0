// Why a request was rejected. The client gets "ERR", the reason's name and the subject.
pub type Reason =
  | unknown      // There's no such command.
  | syntax       // An argument is missing, extra, malformed or out of range.
  | denied       // The token is wrong, or its role may not send this command.
  | no_session   // The command belongs to a kind of session that hasn't been begun.
  | in_session   // Another session has to be finished or aborted first.
  | exists       // That name has been used already.
  | missing      // Nothing has that name.
  | too_many     // It would go over a limit on a number of things.
  | in_use       // A promotion names the product, or more places are taken than the new limit has.
  | stale        // Other offers have been published since the draft was begun.
  | empty        // The session has no items.
  | expired      // The pinned offers or the held quote have run out.
  | no_quote     // The cart hasn't been quoted since it last changed.
  | mismatch     // The total isn't the one that was quoted.
  | spent        // Other orders have used up a coupon since the quote.
  | returned     // The item has been returned already.
  | gift         // The goods that are kept would be below the gift's spend, so it has to come too.
  | unavailable  // The server can't do it now, and has done nothing.

// The subject is the product, coupon or other thing at fault, if there is one.
pub data Rejection { reason: Reason, subject: Text = "" }

pub fn reject(reason: Reason, subject: Str = "") -> never fails Rejection {
  fail Rejection { reason, subject }
}

pub fn Rejection.line(self) -> Text { "ERR {@reason.name} {@subject}".trim_end() }

// Runs a connection's requests. A write gets its reply only once it's on disk.
import server/rules
import ./access { Role }
import ./coupons { Coupon }
import ./protocol { Issue, Request }
import ./rejection { reject }
import ./state { database }

// Returns the reply, without its last newline.
pub fn run(role: Role, request: Request) -> Text {
  if not role.may_send(request) { reject(:denied) }
  match request {
    :issue(details) => issue(details)
  }
}

fn issue(details: Issue) -> Text {
  Issue { shopper, code, terms, uses, lifetime } = details
  expires = lifetime.map(span => Clock.now() + span)
  database.change(rules.no_caller(), (state, _) => {
    state.issue(shopper, code, Coupon { terms, uses, expires })
  })

  "OK"
}

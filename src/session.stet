// Runs a connection's requests. A write gets its reply only once it's on disk.
import server/rules
import ./access { Role }
import ./coupons { Coupon }
import ./offers { Offers }
import ./protocol { DraftCommand, Issue, Request }
import ./rejection { reject }
import ./replies
import ./state { database }

// What a connection has begun. Nothing of it is saved until it's finished, so a connection that
// drops leaves nothing behind.
pub type Session = idle | editing(draft: Offers)

// Returns the reply, without its last newline.
pub fn Session.run(edit self, role: Role, request: Request) -> Text {
  if not role.may_send(request) { reject(:denied) }
  match request {
    :issue(details) => issue(details)
    :list_offers => replies.list_offers(database.state().offers())
    :begin_edit => {
      offers = database.state().offers()
      @begin(:editing(offers.value))
      "OK {offers.revision}"
    }
    :draft(command) => @edit_draft(command)
    :publish => @publish()
    :abort => {
      self = :idle
      "OK"
    }
  }
}

fn Session.begin(edit self, take next: Session) {
  if self is not :idle { reject(:in_session) }
  self = next
}

// ## The host

fn issue(details: Issue) -> Text {
  Issue { shopper, code, terms, uses, lifetime } = details
  expires = lifetime.map(span => Clock.now() + span)
  database.change(rules.no_caller(), (state, _) => {
    state.issue(shopper, code, Coupon { terms, uses, expires })
  })

  "OK"
}

fn Session.edit_draft(edit self, command: DraftCommand) -> Text {
  :editing(draft) = edit self else reject(:no_session)
  match command {
    :set_product(sku, product) => draft.set_product(sku, product)
    :delist(sku) => draft.delist(sku)
    :set_promotion(name, promotion) => draft.set_promotion(name, promotion)
    :end_promotion(name) => draft.end_promotion(name)
  }

  "OK"
}

fn Session.publish(edit self) -> Text {
  :editing(draft) = self else reject(:no_session)
  revision = database.change(rules.no_caller(), (state, _) => state.publish(draft))
  self = :idle
  "OK {revision}"
}

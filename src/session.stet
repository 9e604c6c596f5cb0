// Runs a connection's requests. A write gets its reply only once it's on disk.
import cores
import uuid
import server/saved_state
import ./access { Role }
import ./carts { Basis, Cart }
import ./coupons { Coupon, Limit, Presented, ShowCode }
import ./drafts { Draft }
import ./memory { save, save_even_when_full, save_new }
import ./orders { ReturnRequest }
import ./places { Holder }
import ./protocol { Announce, CartCommand, DraftCommand, Issue, Request }
import ./purchases { Purchase }
import ./quotes { Quote }
import ./rejection { reject }
import ./replies { Reply }
import ./state { Overtaken, State, database }
import ./units { Name }

// What a connection has begun. Nothing of it is saved until it's finished, so a connection that
// drops leaves nothing behind.
pub type Session =
  | idle
  | editing(Draft)
  | shopping(Cart)
  | expired(had_quote: Bool)  // all that's left of a cart that can't buy anything
  | returning(ReturnRequest)

// A connection owns one of these, which frees its cart's places however the connection ends.
pub unique type Visit { pub readonly holder: Holder } cleanup free_places(holder)

pub fn Visit.new() -> Visit { Visit { holder: uuid.v4(Random.bytes(16)) } }

pub fn Session.run(edit self, role: Role, holder: Holder, request: Request) -> Reply {
  claim if fails { identical(self, old self) }

  // A rejected request frees nothing.
  claim if fails { free_places never called }

  if not role.may_send(request) { reject(:denied) }
  if self is :expired(had_quote) { check_expired_cart_allows(request, had_quote) }
  text: Text = match request {
    :issue(details) => issue(details)
    :announce(details) => announce(details)
    :withdraw(code) => withdraw(code)
    :set_limit(code, limit) => set_limit(code, limit)
    :list_offers => return :offers(database.state().offers())
    :begin_edit => {
      offers = database.state().offers()
      @begin(:editing(:unchanged(offers)))
      "OK {offers.revision}"
    }
    :draft(command) => @edit_draft(command)
    :publish => @publish()
    :begin_cart(purchase) => @begin_cart(purchase)
    :cart(command) => @edit_cart(command)
    :quote => @quote(holder)
    :commit(total) => @commit(holder, total)
    :begin_return(details) => @begin_return(details)
    :return_item(position) => @return_item(position)
    :refund => @refund()
    :show_coupon(shopper, code) =>
      replies.show_coupon(database.state().present_one(shopper, code), Clock.now())
    :show_code(code) => show_code(code)
    :show_order(purchase) => replies.show_order(database.state().order(purchase))
    :abort => {
      self = :idle
      "OK"
    }
  }

  if not (self is :shopping(cart) and cart.has_quote()) { free_places(holder) }
  :text(text)
}

fn Session.begin(edit self, take next: Session) {
  if self is not :idle { reject(:in_session) }
  self = next
}

// ## The host

fn issue(details: Issue) -> Text {
  Issue { shopper, code, terms, uses, lifetime } = details
  expires = lifetime.map(span => Clock.now() + span)
  coupon = Coupon { terms, uses, expires }
  save_new(:coupon, state => state.issue(shopper, code, coupon))
  "OK"
}

fn announce(details: Announce) -> Text {
  Announce { code, terms, uses, lifetime, limit } = details
  expires = lifetime.map(span => Clock.now() + span)
  show = ShowCode { terms, uses, expires, limit }
  save_new(:show_code, state => state.announce(code, show))
  "OK"
}

fn withdraw(code: Name) -> Text {
  save_even_when_full(state => state.withdraw(code))
  "OK"
}

fn set_limit(code: Name, limit: Limit) -> Text {
  // The limit that was sent is confirmed only once it's saved.
  claim if succeeds {
    State.set_limit(_, code, limit, _) returned _ and saved_state.Database.change returned _
  }

  now = Clock.monotonic()
  save_even_when_full(state => state.set_limit(code, limit, now))
  "OK"
}

fn show_code(code: Name) -> Text {
  state = database.state()
  held = state.places.count_unexpired(code, Clock.monotonic())
  replies.show_code(code, state.show_code(code), held, Clock.now())
}

fn Session.edit_draft(edit self, command: DraftCommand) -> Text {
  claim if fails { identical(self, old self) }

  :editing(draft) = edit self else reject(:no_session)
  draft.change(command)
  "OK"
}

fn Session.publish(edit self) -> Text {
  claim if fails { identical(self, old self) }

  :editing(draft) = self else reject(:no_session)
  offers = draft.to_publish()
  revision = save((state, _) => state.publish(offers))
  self = :idle
  "OK {revision}"
}

// ## Carts

fn Session.begin_cart(edit self, purchase: Purchase) -> Text {
  database.state().check_order_is_new(purchase)
  offers = database.state().offers()
  @begin(:shopping(Cart(purchase, offers, Clock.monotonic())))
  "OK {offers.revision}"
}

// Drops a cart whose pin and hold have both run out, so that its offers take no memory.
pub fn Session.expire_cart(edit self, now: MonotonicTime) {
  claim match old self {
    :shopping(cart) if now >= cart.end() =>
      self is :expired(had_quote) and had_quote == cart.has_quote()
    else => identical(self, old self)
  }

  if self is :shopping(cart) and now >= cart.end() { self = :expired(cart.has_quote()) }
}

// An expired cart can't be changed, quoted or committed, but it's still open until ABORT.
fn check_expired_cart_allows(request: Request, had_quote: Bool) {
  match request {
    :cart(_) | :quote => reject(:expired, "offers")
    :commit(_) if had_quote => reject(:expired, "quote")
    :commit(_) => reject(:no_quote)
    else => {}
  }
}

fn Session.edit_cart(edit self, command: CartCommand) -> Text {
  claim if fails { identical(self, old self) }

  :shopping(cart) = edit self else reject(:no_session)
  match command {
    :add(sku, quantity) => cart.add(sku, quantity)
    :remove(sku) => cart.remove(sku)
    :apply(code) => {
      // This fails unless the shopper has it.
      _ = database.state().coupon(cart.purchase.shopper, code)
      cart.apply(code)
    }
    :unapply(code) => cart.unapply(code)
  }

  "OK"
}

fn Session.quote(edit self, holder: Holder) -> Text {
  claim if fails { identical(self, old self) }

  // The quote that's held is the one that was shown, and it's made with this shopper's coupons.
  claim before Cart.hold(cart, held, basis, _) {
    (any replies.show_quote(shown) returned _ { shown == held })
      and any State.present(_, purchase, _, _) returned coupons {
        purchase == cart.purchase and coupons == basis.coupons
      }
  }

  // It's held only once each show code on it has a place, which is kept from the same moment.
  claim before Cart.hold(cart, held, basis, from) {
    last keep_places(purchase, codes, keeper, kept_from) returned _
      and (purchase, keeper, kept_from) == (cart.purchase, holder, from)
      and codes == show_codes_on(held, basis.coupons)
  }

  // Every quote that's shown is held, so an earlier one can't be committed in its place.
  claim if succeeds {
    any Cart.hold(_, held, _, _) returned _ {
      any replies.show_quote(shown) returned reply { shown == held and result == reply }
    }
  }

  :shopping(cart) = edit self else reject(:no_session)
  cart.check_can_quote(Clock.monotonic())

  // Places are taken after pricing, so that a code which the quote leaves out never keeps one. If
  // another cart got there first, this one is priced again.
  loop {
    coupons = database.state().present(cart.purchase, cart.codes, Clock.monotonic())
    now = Clock.now()
    quote = cores.compute(() => quotes.quote(cart.offers, cart.goods, coupons, now))
      else reject(:unavailable)
    if not memory.has_room_for(:quote) { reject(:unavailable) }
    reply = replies.show_quote(quote)
    held_from = Clock.monotonic()
    codes = show_codes_on(quote, coupons)
    keep_places(cart.purchase, codes, holder, held_from) catch Overtaken(_) { continue }

    // If the disk took up the whole hold, these places and any earlier quote have run out too.
    if Clock.monotonic() >= held_from + carts.hold_time { reject(:unavailable) }
    cart.hold(quote, proof_only(Basis { coupons, now }), held_from)
    return reply
  }
}

fn show_codes_on(quote: Quote, coupons: [Presented]) -> List<Name> {
  claim every code: Name {
    result.has(code)
      == (quote.bill.has_coupon(code)
        and any it in coupons { it.code == code and it.supply is not none })
  }

  coupons.filter(it => it.supply is not none and quote.bill.has_coupon(it.code)).map(it => it.code)
}

// A change waits for earlier ones to reach the disk, so a cart with no places doesn't make one.
fn keep_places(purchase: Purchase, codes: [Name], holder: Holder, now: MonotonicTime) {
  claim if succeeds and not codes.is_empty() {
    State.keep_places(_, purchase, codes, holder, now) returned _
      and saved_state.Database.change returned _
  }

  if codes.is_empty() and not database.state().places.has_lease_for(holder) { return }
  save((state, _) => state.keep_places(purchase, codes, holder, now))
}

// This fails only while the disk does. The connection's next request then tries again, and the
// places run out anyway.
fn free_places(holder: Holder) {
  if not database.state().places.has_lease_for(holder) { return }
  save((state, _) => state.free_places(holder)) catch e {
    Log.line("can't free a cart's places: {e}")
  }
}

fn Session.commit(edit self, holder: Holder, total: Int) -> Text {
  claim if fails { identical(self, old self) }

  // What's saved is the cart's own order, at the agreed total, and it's confirmed only once saved.
  claim before State.place_order(_, purchase, order, keeper) {
    old self is :shopping(cart)
      and keeper == holder
      and purchase == cart.purchase
      and any Cart.to_order(quoted, agreed, _) returned made {
        identical(quoted, cart) and agreed == total and made == order
      }
  }

  claim if succeeds { State.place_order returned _ and result == "OK {total}" }
  claim if succeeds { saved_state.Database.change returned _ }

  :shopping(cart) = self else reject(:no_session)
  order = cart.to_order(total, Clock.monotonic())
  save_new(:order, state => state.place_order(cart.purchase, order, holder))
  memory.set_aside_for(order)
  self = :idle
  "OK {order.bill.total}"
}

// ## Returns

fn Session.begin_return(edit self, request: ReturnRequest) -> Text {
  database.state().order(request.purchase).check_return_is_new(request.id)
  @begin(:returning(request))
  "OK"
}

// Replies with what the refund would be, which it finds on a copy of the order. Only REFUND asks
// for a gift back, since that may be the next item.
fn Session.return_item(edit self, position: Size) -> Text {
  claim if fails { identical(self, old self) }

  :returning(request) = edit self else reject(:no_session)
  var order = database.state().order(request.purchase)
  cents = order.take_back(request.id, request.positions + [position])
  request.positions.push(position)
  "OK {cents}"
}

fn Session.refund(edit self) -> Text {
  claim if fails { identical(self, old self) }

  // The refund is for this session's items, and its amount is confirmed only once saved.
  claim before State.refund(_, saved) { old self is :returning(request) and saved == request }
  claim if succeeds {
    any State.refund(_, _) returned cents { result == "OK {cents}" }
  }

  claim if succeeds { saved_state.Database.change returned _ }

  :returning(request) = self else reject(:no_session)
  if request.positions.is_empty() { reject(:empty) }
  cents = save_even_when_full(state => state.refund(request))
  self = :idle
  "OK {cents}"
}

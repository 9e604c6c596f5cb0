// The stored data, and the changes that commands make to it. src/state_rules.stet has the rules
// that every change has to follow.
part state_rules

import server/saved_state
import server/store
import ./bill { Discount }
import ./carts
import ./coupons { Coupon, Kept, Limit, Presented, ShowCode }
import ./offers { Offers }
import ./orders { Order, ReturnRequest }
import ./places { Holder, Lease, Place, Places }
import ./purchases { Purchase, PurchaseKey }
import ./rejection { reject }
import ./units { Name }

// The offers are a table's one row, since every change would copy and save a plain field.
const current = "current"

data CouponIndexes { code: store.Index<Name> }

CouponIndexes is store.Indexes<(Name, Name), Coupon> {
  fn add_keys(edit self, key: (Name, Name), _coupon: Coupon) { @code.add(key.1) }
}

pub type State {
  published: store.Table<Text, Frozen<Offers>> = store.Table(),
  orders: store.Table<PurchaseKey, Order> = store.Table(),
  show_codes: store.Table<Name, ShowCode> = store.Table(),
  pub readonly places: Places = Places(),

  // By shopper and code. A shopper's first order with a show code adds a row for that too.
  coupons: store.Table<(Name, Name), Coupon, store.InMemory, CouponIndexes> = store.Table(),
}

pub State is store.Tables

pub const database = saved_state.Database<State>.new()

// ## Offers

pub fn State.offers(self) -> Frozen<Offers> { @published.get(current) else Frozen.of(Offers()) }

// Replaces the offers with a draft that was made from them, and returns its new revision.
pub fn State.publish(edit self, take draft: Offers) -> Int {
  if draft.revision != @offers().revision { reject(:stale) }
  revision = draft.revision + 1
  draft.revision = revision
  @published.put(current, Frozen.of(draft))
  revision
}

// ## Coupons

pub fn State.issue(edit self, shopper: Name, code: Name, take coupon: Coupon) {
  if @coupons.has((shopper, code)) or @show_codes.has(code) { reject(:exists, code) }
  @coupons.insert((shopper, code), coupon)
}

pub fn State.coupon(self, shopper: Name, code: Name) -> Coupon {
  @coupons.get((shopper, code)) else @show_code(code).coupon()
}

// This ignores held quotes.
pub fn State.present_one(self, shopper: Name, code: Name) -> Presented {
  supply = @show_codes.get(code).map(show => show.supply(Kept {}))
  Presented { code, coupon: @coupon(shopper, code), supply }
}

pub fn State.present(
  self,
  purchase: Purchase,
  codes: [Name],
  now: MonotonicTime,
) -> List<Presented> {
  // They're this shopper's coupons and the show codes, as they're stored.
  claim succeeds == every code in codes {
    @coupons.row((purchase.shopper, code)) is not none or @show_codes.row(code) is not none
  }

  claim if succeeds {
    result.map(it => it.code) == codes and every it in result { @is_stored(purchase.shopper, it) }
  }

  codes.map(code => {
    supply = @show_codes.get(code)
      .map(show => show.supply(@places.others_unexpired(Place { code, purchase }, now)))
    Presented { code, coupon: @coupon(purchase.shopper, code), supply }
  })
}

spec fn State.is_stored(self, shopper: Name, it: Presented) -> Bool {
  own = @coupons.row((shopper, it.code))
  show = @show_codes.row(it.code) else return own == it.coupon and it.supply is none
  it.coupon == (own else Coupon { terms: show.terms, uses: show.uses, expires: show.expires })
    and it.supply is some(supply)
    and supply.is_withdrawn == show.is_withdrawn
    and supply.places_left == show.limit - show.ordered
}

fn State.spend(edit self, purchase: Purchase, code: Name, holder: Holder) {
  claim if succeeds and (old @show_codes).row(code) is not none {
    (old @places).end_of(Lease { code, purchase, holder }) is not none
  }

  Purchase { shopper, order_id } = purchase
  var coupon = @coupon(shopper, code)
  if @show_codes.get(code) is some(show) {
    // The lease is gone only if the hold ran out while the commit waited for its turn.
    if not @places.redeem(Lease { code, purchase, holder }) { reject(:expired, "quote") }
    @show_codes.put(code, ShowCode { ..show, ordered: show.ordered + 1 })
  }

  if coupon.uses_left() == 0 { reject(:spent, code) }
  coupon.spent_on.push(order_id)
  @coupons.put((shopper, code), coupon)
}

// ## Show codes

fn State.has_coupon_with(self, code: Name) -> Bool { @coupons.count_by(it => it.code, code) > 0 }

pub fn State.announce(edit self, code: Name, take show: ShowCode) {
  if @show_codes.has(code) or @has_coupon_with(code) { reject(:exists, code) }
  @show_codes.insert(code, show)
}

pub fn State.show_code(self, code: Name) -> ShowCode {
  @show_codes.get(code) else reject(:missing, code)
}

pub fn State.withdraw(edit self, code: Name) {
  claim @has_limits_of(old self)

  @show_codes.put(code, ShowCode { ..@show_code(code), is_withdrawn: true })
}

// The limit has to leave room for the code's orders and for the places that held quotes keep. If it
// doesn't, the store discards the whole change.
pub fn State.set_limit(edit self, code: Name, limit: Limit, now: MonotonicTime) {
  // The code gets just this limit, and nothing else about any code changes.
  claim if succeeds {
    (old @show_codes).row(code) is some(was) and @show_codes.row(code) == ShowCode { ..was, limit }
  }

  claim every other: Name {
    if other != code { @show_codes.row(other) == (old @show_codes).row(other) }
  }

  // It's accepted just if the code's orders fit in it, beside the places that are left.
  claim succeeds
    == ((old @show_codes).row(code) is some(was)
      and was.ordered + @places.spec_count_with_expired(code) <= limit)

  // No cart loses a place before its hold has run out.
  claim every lease: Lease {
    if (old @places).end_of(lease) is some(until) and now < until { @places.end_of(lease) == until }
  }

  show = @show_code(code)
  @places.free_expired(code, now)
  if limit < show.ordered + @places.count_with_expired(code) { reject(:in_use, code) }
  @show_codes.put(code, ShowCode { ..show, limit })
}

// Each change that the shop can make claims this, and so does a withdrawal.
spec fn State.has_limits_of(self, earlier: State) -> Bool {
  every code: Name {
    @show_codes.row(code)?.limit == earlier.show_codes.row(code)?.limit
  }
}

// While a quote was being made, a show code was withdrawn, or other purchases or a lower limit took
// what was left of it.
pub data Overtaken {}

// Whether a purchase's order has taken its place of a show code, so that its carts keep no other.
fn State.has_ordered(self, code: Name, purchase: Purchase) -> Bool {
  @coupons.get((purchase.shopper, code)) is some(coupon) and coupon.spent_on.has(purchase.order_id)
}

// Gives the holder a lease on its purchase's place of each of these show codes, instead of the
// leases that it had. If this fails, the store discards the whole change.
pub fn State.keep_places(
  edit self,
  purchase: Purchase,
  codes: [Name],
  holder: Holder,
  now: MonotonicTime,
) {
  // **Kept.** No cart takes a place from another whose hold hasn't run out.
  claim every lease: Lease {
    if lease.holder != holder and (old @places).end_of(lease) is some(until) and now < until {
      @places.end_of(lease) == until
    }
  }

  // The holder has just these leases, for 60 seconds.
  claim if succeeds {
    every code: Name, other: Purchase {
      is_wanted = other == purchase and codes.has(code)
      @places.end_of(Lease { code, purchase: other, holder })
        == if is_wanted and not @has_ordered(code, purchase) { now + 60s } else { none }
    }
  }

  claim @has_limits_of(old self)

  @places.free(holder)
  for code in codes { @places.free_expired(code, now) }
  for done, code in codes {
    invariant every kept: Name, other: Purchase {
      is_wanted = other == purchase and codes[..done].has(kept)
      @places.end_of(Lease { code: kept, purchase: other, holder })
        == if is_wanted and not @has_ordered(kept, purchase) { now + 60s } else { none }
    }

    if not @has_ordered(code, purchase) {
      @keep_place(Lease { code, purchase, holder }, now + carts.hold_time)
    }
  }
}

fn State.keep_place(edit self, lease: Lease, until: MonotonicTime) {
  // A place is given only if the code isn't withdrawn, and has room for it beside its orders and
  // the other places.
  claim if succeeds {
    uses = @places.spec_uses_with_expired(lease.code, lease.purchase.shopper)
    @show_codes.row(lease.code) is some(show)
      and not show.is_withdrawn
      and show.ordered + @places.spec_count_with_expired(lease.code) <= show.limit
      and match @coupons.row((lease.purchase.shopper, lease.code)) {
        some(own) => own.spent_on.size + uses <= own.uses
        none => uses <= show.uses
      }
  }

  supply = @show_code(lease.code).supply(@places.others_with_expired(lease.place()))
  coupon = @coupon(lease.purchase.shopper, lease.code)
  if supply.is_withdrawn or not supply.has_room_for(coupon) { fail Overtaken {} }
  @places.keep(lease, until)
}

pub fn State.free_places(edit self, holder: Holder) {
  claim every lease: Lease {
    @places.end_of(lease) == if lease.holder == holder { none } else { (old @places).end_of(lease) }
  }

  claim @has_limits_of(old self)

  @places.free(holder)
}

// ## Orders

pub fn State.order(self, purchase: Purchase) -> Order {
  @orders.get(purchase.key()) else reject(:missing, purchase.order_id)
}

pub fn State.sum_over_orders(self, amount: fn(Order) -> Size) -> Size {
  var sum: Size = 0
  for row in @orders.all() { sum += row.read(order => amount(order)) }
  sum
}

pub fn State.check_order_is_new(self, purchase: Purchase) {
  if @orders.has(purchase.key()) { reject(:exists, purchase.order_id) }
}

// If a coupon is used up, this fails partway, and the store discards the whole change. A coupon
// that has expired or been withdrawn since the quote is honored, because the quote was held.
pub fn State.place_order(edit self, purchase: Purchase, order: Order, holder: Holder) {
  // The order is saved as it was given, under an id that had none.
  claim if succeeds {
    (old @orders).row(purchase.key()) is none and @orders.row(purchase.key()) == order
  }

  // Each show code on it is counted, and takes the place that this cart kept and no other
  // purchase's.
  claim if succeeds {
    every code: Name {
      if order.bill.has_coupon(code) and (old @show_codes).row(code) is some(was) {
        @show_codes.row(code) is some(now)
          and was.ordered < now.ordered <= was.limit
          and (old @places).end_of(Lease { code, purchase, holder }) is not none
      }
    }
  }

  claim every lease: Lease {
    if lease.purchase != purchase { @places.end_of(lease) == (old @places).end_of(lease) }
  }

  claim @has_limits_of(old self)

  @check_order_is_new(purchase)
  for done, discount in order.bill.discounts {
    // For the claims above, that each show code is counted, takes this purchase's place and no
    // other, and keeps its limit.
    invariant every i in 0..done {
      @has_counted(old self, order.bill.discounts[i], purchase, holder)
    }

    invariant @lost_only_leases_of(old self, purchase)
    invariant @has_limits_of(old self)

    // For the rules `coupons_stay_spent`, `terms_are_final` and `orders_spend_coupons`.
    invariant @keeps_coupons_of(old self)

    // For the rules `uses_have_orders` and `orders_spend_coupons`.
    invariant @spent_only_on(old self, purchase, order)

    // For the rule `codes_are_final`.
    invariant @keeps_show_codes_of(old self)

    // For the rule `codes_are_same_for_all`.
    invariant @gave_codes_on_their_terms(old self)

    if discount.source is :coupon { @spend(purchase, discount.name, holder) }
  }

  @orders.insert(purchase.key(), order)
}

// Returns the refund.
pub fn State.refund(edit self, request: ReturnRequest) -> Size {
  // Every refund is counted in the saved order, whose refunds can't exceed its charge.
  claim if succeeds {
    (old @orders).row(request.purchase.key()) is some(was)
      and @orders.row(request.purchase.key()) is some(now)
      and now.paid_for_returned() == was.paid_for_returned() + result
  }

  // It's for just the items that were asked for, and they're saved under the return's id.
  claim if succeeds {
    (old @orders).row(request.purchase.key()) is some(was)
      and @orders.row(request.purchase.key()) is some(now)
      and now.adds_return(was, request.id, request.positions)
      and (every at in request.positions { at < now.bill.items.size })
      and result == request.positions.sum(at => now.bill.items[at].paid)
  }

  claim @has_limits_of(old self)

  var order = @order(request.purchase)
  cents = order.take_back(request.id, request.positions)
  if order.unearned_gift() is some(at) { reject(:gift, "{at + 1}") }
  @orders.put(request.purchase.key(), order)
  cents
}

// ## What's true while an order spends its coupons
// These are the invariants of `place_order`, and `earlier` is the state before the order.

spec fn State.has_counted(
  self,
  earlier: State,
  discount: Discount,
  purchase: Purchase,
  holder: Holder,
) -> Bool {
  if discount.source is :coupon and earlier.show_codes.row(discount.name) is some(was) {
    @show_codes.row(discount.name) is some(now)
      and was.ordered < now.ordered
      and earlier.places.end_of(Lease { code: discount.name, purchase, holder }) is not none
  }
}

spec fn State.lost_only_leases_of(self, earlier: State, purchase: Purchase) -> Bool {
  every lease: Lease {
    @places.end_of(lease) == earlier.places.end_of(lease)
      or (@places.end_of(lease) is none and lease.purchase == purchase)
  }
}

spec fn State.keeps_coupons_of(self, earlier: State) -> Bool {
  every key: (Name, Name) {
    keeps_spent(earlier.coupons.row(key), @coupons.row(key))
      and keeps_terms(earlier.coupons.row(key), @coupons.row(key))
  }
}

spec fn State.spent_only_on(self, earlier: State, purchase: Purchase, order: Order) -> Bool {
  every shopper: Name, code: Name {
    every order_id in new_uses(
      earlier.coupons.row((shopper, code)),
      @coupons.row((shopper, code)),
    ) {
      Purchase { shopper, order_id } == purchase and order.bill.has_coupon(code)
    }
  }
}

spec fn State.keeps_show_codes_of(self, earlier: State) -> Bool {
  every code: Name {
    keeps_show_code(earlier.show_codes.row(code), @show_codes.row(code))
      and @show_codes.has(code) == earlier.show_codes.has(code)
  }
}

spec fn State.gave_codes_on_their_terms(self, earlier: State) -> Bool {
  every shopper: Name, code: Name {
    if earlier.coupons.row((shopper, code)) is none
        and @coupons.row((shopper, code)) is some(coupon)
        and @show_codes.row(code) is some(show) {
      is_use_of(coupon, show)
    }
  }
}

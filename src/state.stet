// The stored data, and the rules that every change to it has to follow.
import server/saved_state
import server/store
import ./carts
import ./coupons { Coupon, Kept, Limit, Presented, ShowCode }
import ./offers { Offers }
import ./orders { Order, Return }
import ./places { Holder, Lease, Place, Places }
import ./purchases { Purchase, PurchaseKey }
import ./rejection { reject }
import ./units { Name }

// The offers are a table's one row, since every change would copy and save a plain field.
const current = "current"

data CouponIndexes { code: store.Index<Name> }

CouponIndexes is store.Indexes<(Name, Name), Coupon> {
  fn add_keys(edit self, key: (Name, Name), _coupon: Coupon) { @code.add(key.1) }
}

pub type State {
  published: store.Table<Text, Frozen<Offers>> = store.Table(),
  orders: store.Table<PurchaseKey, Order> = store.Table(),
  show_codes: store.Table<Name, ShowCode> = store.Table(),
  pub readonly places: Places = Places(),

  // By shopper and code. A shopper's first order with a show code adds a row for that too.
  coupons: store.Table<(Name, Name), Coupon, store.InMemory, CouponIndexes> = store.Table(),
}

pub State is store.Tables

pub const database = saved_state.Database<State>.new()

pub State is saved_state.Stored {
  // These run after every change, and are proved for every command, including any that's added
  // later. A Coupon can't list more orders than it has uses, so together they mean that a
  // single-use coupon is on one order at most.
  fn rules(before: State, after: State, edit tx: saved_state.Tx) {
    stays_spent = after.coupons.all_changes(before.coupons, (_, was, now) => keeps_spent(was, now))
    kept_stays_spent = tx.keeps_rule("a coupon never gets a use back", stays_spent)
    proved require kept_stays_spent

    terms_are_final =
      after.coupons.all_changes(before.coupons, (_, was, now) => keeps_terms(was, now))
    kept_terms_are_final =
      tx.keeps_rule("a coupon's terms and expiry never change", terms_are_final)
    proved require kept_terms_are_final

    spent_on_orders = after.coupons.all_changes(before.coupons, (key, was, now) => {
      (shopper, code) = key
      new_uses(was, now).all(order_id => {
        not before.orders.has((shopper, order_id))
          and after.orders.get((shopper, order_id)) is some(order)
          and order.bill.has_coupon(code)
      })
    })

    kept_spent_on_orders =
      tx.keeps_rule("a coupon is spent only by a new order whose bill has it", spent_on_orders)
    proved require kept_spent_on_orders

    spent_once = after.coupons.all_changes(before.coupons, (_, was, now) => {
      order_ids = new_uses(was, now)
      order_ids.all(id => order_ids.count(other => other == id) == 1)
    })

    tx.guard_rule("an order takes only one of a coupon's uses", spent_once)

    pays_coupons = after.orders.all_changes(before.orders, (key, old_order, new_order) => {
      old_order is not none or (new_order is some(order) and after.has_spent_coupons(key, order))
    })

    kept_pays_coupons = tx.keeps_rule("a new order spends each coupon on its bill", pays_coupons)
    proved require kept_pays_coupons

    code_is_final =
      after.show_codes.all_changes(before.show_codes, (_, was, now) => keeps_show_code(was, now))
    kept_code_is_final =
      tx.keeps_rule("a show code keeps its terms, its orders and its withdrawal", code_is_final)
    proved require kept_code_is_final

    // So an order can't make room for itself.
    limit_moves_alone = after.show_codes.all_changes(before.show_codes, (_, old_show, new_show) => {
      was = old_show else return true
      now = new_show else return true
      now.limit == was.limit or (now.ordered, now.is_withdrawn) == (was.ordered, was.is_withdrawn)
    })

    kept_limit_moves_alone =
      tx.keeps_rule("an order or a withdrawal never changes a limit", limit_moves_alone)
    proved require kept_limit_moves_alone

    code_is_new = after.show_codes.all_changes(before.show_codes, (code, was, _) => {
      was is not none or not after.has_coupon_with(code)
    })

    kept_code_is_new = tx.keeps_rule("a new show code is nobody's coupon", code_is_new)
    proved require kept_code_is_new

    // So a shopper has no more orders with a show code than its uses.
    same_for_all = after.coupons.all_changes(before.coupons, (key, was, now) => {
      show = after.show_codes.get(key.1) else return true
      was is not none or (now is some(coupon) and is_use_of(coupon, show))
    })

    kept_same_for_all =
      tx.keeps_rule("a shopper gets a show code only by using it, on its terms", same_for_all)
    proved require kept_same_for_all

    // A ShowCode can't count more orders than its limit, so it's never on more than that.
    counts_orders = after.show_codes.all_changes(
      before.show_codes,
      (code, _, _) => counts_new_orders(before, after, code),
    )
      and after.orders.all_changes(before.orders, (_, was, now) => {
        order = now else return true
        was is not none or order.bill.discounts.all(it => counts_new_orders(before, after, it.name))
      })

    tx.guard_rule("a show code counts each order that it's on", counts_orders)

    // So each cart that keeps a place can commit.
    new_places_fit = after.places.all_added(before.places, place => {
      after.has_room_for_places(place.purchase.shopper, place.code)
    })

    new_uses_fit = after.coupons.all_changes(before.coupons, ((shopper, code), _, _) => {
      after.has_room_for_places(shopper, code)
    })

    new_limits_fit = after.show_codes.all_changes(before.show_codes, (code, _, now) => {
      show = now else return true
      after.places.count_with_expired(code) <= show.limit - show.ordered
    })

    all_fit = new_places_fit and new_uses_fit and new_limits_fit
    tx.guard_rule("orders and kept places fit in a show code's limit and uses", all_fit)

    // So a cart doesn't lose its place when another cart of its purchase lets go of it.
    if not tx.skips_proof {
      proved require if before.places.covers_leases() { after.places.covers_leases() }
    }

    bill_is_final = after.orders.all_changes(before.orders, (_, old_order, new_order) => {
      was = old_order else return true
      new_order is some(now) and now.bill == was.bill and now.revision == was.revision
    })

    kept_bill_is_final = tx.keeps_rule("an order keeps its bill and its revision", bill_is_final)
    proved require kept_bill_is_final

    stays_returned =
      after.orders.all_changes(before.orders, (_, was, now) => keeps_returned(was, now))
    kept_stays_returned = tx.keeps_rule("a returned item stays in its return", stays_returned)
    proved require kept_stays_returned

    gift_is_earned = after.orders.all_changes(before.orders, (_, was, now) => {
      was is none or now?.unearned_gift() is none
    })

    kept_gift_is_earned =
      tx.keeps_rule("a return leaves a gift only with goods that reach its spend", gift_is_earned)
    proved require kept_gift_is_earned

    // So the revision on an order names the offers that it was priced at.
    revision_rises = after.published.all_changes(before.published, (_, was, now) => {
      now is some(offers) and offers.revision == (was?.revision else 0) + 1
    })

    kept_revision_rises = tx.keeps_rule("new offers get the next revision", revision_rises)
    proved require kept_revision_rises
  }
}

fn keeps_spent(old_coupon: Coupon?, new_coupon: Coupon?) -> Bool {
  was = old_coupon else return true
  now = new_coupon else return false
  now.uses == was.uses
    and now.spent_on.size >= was.spent_on.size
    and every i in 0..was.spent_on.size { now.spent_on[i] == was.spent_on[i] }
}

fn keeps_terms(old_coupon: Coupon?, new_coupon: Coupon?) -> Bool {
  was = old_coupon else return true
  new_coupon is some(now) and now.terms == was.terms and now.expires == was.expires
}

fn keeps_show_code(old_show: ShowCode?, new_show: ShowCode?) -> Bool {
  was = old_show else return true
  now = new_show else return false
  (now.terms, now.uses, now.expires) == (was.terms, was.uses, was.expires)
    and now.ordered >= was.ordered
    and (now.is_withdrawn or not was.is_withdrawn)
}

fn is_use_of(coupon: Coupon, show: ShowCode) -> Bool {
  (coupon.terms, coupon.uses, coupon.expires) == (show.terms, show.uses, show.expires)
    and not coupon.spent_on.is_empty()
}

fn counts_new_orders(before: State, after: State, code: Name) -> Bool {
  show = after.show_codes.get(code) else return true
  added = after.orders.total_change(before.orders, order => {
    if order.bill.has_coupon(code) { 1 } else { 0 }
  })

  i128(show.ordered) == i128(before.show_codes.get(code)?.ordered else 0) + added
}

// The ids of the orders that a change has added to a coupon's uses.
fn new_uses(old_coupon: Coupon?, new_coupon: Coupon?) -> List<Name> {
  now = new_coupon else return []
  earlier = old_coupon?.spent_on.size else 0
  copy now.spent_on[min(earlier, now.spent_on.size)..]
}

fn keeps_returned(old_order: Order?, new_order: Order?) -> Bool {
  was = old_order?.returned_in() else return true
  now = new_order?.returned_in() else return false
  now.size == was.size and every i in 0..was.size { was[i] is none or now[i] == was[i] }
}

fn State.has_spent_coupons(self, key: PurchaseKey, order: Order) -> Bool {
  (shopper, order_id) = key
  order.bill.discounts.all(discount => {
    discount.source is not :coupon
      or (@coupons.get((shopper, discount.name)) is some(coupon) and coupon.spent_on.has(order_id))
  })
}

// ## Offers

pub fn State.offers(self) -> Frozen<Offers> { @published.get(current) else Frozen.of(Offers()) }

// Replaces the offers with a draft that was made from them, and returns its new revision.
pub fn State.publish(edit self, take draft: Offers) -> Int {
  if draft.revision != @offers().revision { reject(:stale) }
  revision = draft.revision + 1
  draft.revision = revision
  @published.put(current, Frozen.of(draft))
  revision
}

// ## Coupons

pub fn State.issue(edit self, shopper: Name, code: Name, take coupon: Coupon) {
  if @coupons.has((shopper, code)) or @show_codes.has(code) { reject(:exists, code) }
  @coupons.insert((shopper, code), coupon)
}

pub fn State.coupon(self, shopper: Name, code: Name) -> Coupon {
  @coupons.get((shopper, code)) else @show_code(code).coupon()
}

// This ignores held quotes.
pub fn State.present_one(self, shopper: Name, code: Name) -> Presented {
  supply = @show_codes.get(code).map(show => show.supply(Kept {}))
  Presented { code, coupon: @coupon(shopper, code), supply }
}

pub fn State.present(
  self,
  purchase: Purchase,
  codes: [Name],
  now: MonotonicTime,
) -> List<Presented> {
  // They're this shopper's coupons and the show codes, as they're stored.
  claim succeeds == every code in codes {
    @coupons.row((purchase.shopper, code)) is not none or @show_codes.row(code) is not none
  }

  claim if succeeds {
    result.map(it => it.code) == codes and every it in result { @is_stored(purchase.shopper, it) }
  }

  codes.map(code => {
    supply = @show_codes.get(code)
      .map(show => show.supply(@places.others_unexpired(Place { code, purchase }, now)))
    Presented { code, coupon: @coupon(purchase.shopper, code), supply }
  })
}

spec fn State.is_stored(self, shopper: Name, it: Presented) -> Bool {
  own = @coupons.row((shopper, it.code))
  show = @show_codes.row(it.code) else return own == it.coupon and it.supply is none
  it.coupon == (own else Coupon { terms: show.terms, uses: show.uses, expires: show.expires })
    and it.supply is some(supply)
    and supply.is_withdrawn == show.is_withdrawn
    and supply.places_left == show.limit - show.ordered
}

fn State.spend(edit self, purchase: Purchase, code: Name, holder: Holder) {
  claim if succeeds and (old @show_codes).row(code) is not none {
    (old @places).end_of(Lease { code, purchase, holder }) is not none
  }

  Purchase { shopper, order_id } = purchase
  var coupon = @coupon(shopper, code)
  if @show_codes.get(code) is some(show) {
    // The lease is gone only if the hold ran out while the commit waited for its turn.
    if not @places.redeem(Lease { code, purchase, holder }) { reject(:expired, "quote") }
    @show_codes.put(code, ShowCode { ..show, ordered: show.ordered + 1 })
  }

  if coupon.uses_left() == 0 { reject(:spent, code) }
  coupon.spent_on.push(order_id)
  @coupons.put((shopper, code), coupon)
}

// ## Show codes

fn State.has_coupon_with(self, code: Name) -> Bool { @coupons.count_by(it => it.code, code) > 0 }

pub fn State.announce(edit self, code: Name, take show: ShowCode) {
  if @show_codes.has(code) or @has_coupon_with(code) { reject(:exists, code) }
  @show_codes.insert(code, show)
}

pub fn State.show_code(self, code: Name) -> ShowCode {
  @show_codes.get(code) else reject(:missing, code)
}

pub fn State.withdraw(edit self, code: Name) {
  claim @has_limits_of(old self)

  @show_codes.put(code, ShowCode { ..@show_code(code), is_withdrawn: true })
}

// The limit has to leave room for the code's orders and for the places that held quotes keep. If it
// doesn't, the store discards the whole change.
pub fn State.set_limit(edit self, code: Name, limit: Limit, now: MonotonicTime) {
  // The code gets just this limit, and nothing else about any code changes.
  claim if succeeds {
    (old @show_codes).row(code) is some(was) and @show_codes.row(code) == ShowCode { ..was, limit }
  }

  claim every other: Name {
    if other != code { @show_codes.row(other) == (old @show_codes).row(other) }
  }

  // It's accepted just if the code's orders fit in it, beside the places that are left.
  claim succeeds
    == ((old @show_codes).row(code) is some(was)
      and was.ordered + @places.spec_count_with_expired(code) <= limit)

  // No cart loses a place before its hold has run out.
  claim every lease: Lease {
    if (old @places).end_of(lease) is some(until) and now < until { @places.end_of(lease) == until }
  }

  show = @show_code(code)
  @places.free_expired(code, now)
  if limit < show.ordered + @places.count_with_expired(code) { reject(:in_use, code) }
  @show_codes.put(code, ShowCode { ..show, limit })
}

// Each change that the shop can make claims this, and so does a withdrawal.
spec fn State.has_limits_of(self, earlier: State) -> Bool {
  every code: Name {
    @show_codes.row(code)?.limit == earlier.show_codes.row(code)?.limit
  }
}

// While a quote was being made, a show code was withdrawn, or other purchases or a lower limit took
// what was left of it.
pub data Overtaken {}

// Whether a purchase's order has taken its place of a show code, so that its carts keep no other.
fn State.has_ordered(self, code: Name, purchase: Purchase) -> Bool {
  @coupons.get((purchase.shopper, code)) is some(coupon) and coupon.spent_on.has(purchase.order_id)
}

// Gives the holder a lease on its purchase's place of each of these show codes, instead of the
// leases that it had. If this fails, the store discards the whole change.
pub fn State.keep_places(
  edit self,
  purchase: Purchase,
  codes: [Name],
  holder: Holder,
  now: MonotonicTime,
) {
  // **Kept.** No cart takes a place from another whose hold hasn't run out.
  claim every lease: Lease {
    if lease.holder != holder and (old @places).end_of(lease) is some(until) and now < until {
      @places.end_of(lease) == until
    }
  }

  // The holder has just these leases, for 60 seconds.
  claim if succeeds {
    every code: Name, other: Purchase {
      is_wanted = other == purchase and codes.has(code)
      @places.end_of(Lease { code, purchase: other, holder })
        == if is_wanted and not @has_ordered(code, purchase) { now + 60s } else { none }
    }
  }

  claim @has_limits_of(old self)

  @places.free(holder)
  for code in codes { @places.free_expired(code, now) }
  for done, code in codes {
    invariant every kept: Name, other: Purchase {
      is_wanted = other == purchase and codes[..done].has(kept)
      @places.end_of(Lease { code: kept, purchase: other, holder })
        == if is_wanted and not @has_ordered(kept, purchase) { now + 60s } else { none }
    }

    if not @has_ordered(code, purchase) {
      @keep_place(Lease { code, purchase, holder }, now + carts.hold_time)
    }
  }
}

fn State.keep_place(edit self, lease: Lease, until: MonotonicTime) {
  // A place is given only if the code isn't withdrawn, and has room for it beside its orders and
  // the other places.
  claim if succeeds {
    uses = @places.spec_uses_with_expired(lease.code, lease.purchase.shopper)
    @show_codes.row(lease.code) is some(show)
      and not show.is_withdrawn
      and show.ordered + @places.spec_count_with_expired(lease.code) <= show.limit
      and match @coupons.row((lease.purchase.shopper, lease.code)) {
        some(own) => own.spent_on.size + uses <= own.uses
        none => uses <= show.uses
      }
  }

  supply = @show_code(lease.code).supply(@places.others_with_expired(lease.place()))
  coupon = @coupon(lease.purchase.shopper, lease.code)
  if supply.is_withdrawn or not supply.has_room_for(coupon) { fail Overtaken {} }
  @places.keep(lease, until)
}

pub fn State.free_places(edit self, holder: Holder) {
  claim every lease: Lease {
    @places.end_of(lease) == if lease.holder == holder { none } else { (old @places).end_of(lease) }
  }

  claim @has_limits_of(old self)

  @places.free(holder)
}

fn State.has_room_for_places(self, shopper: Name, code: Name) -> Bool {
  show = @show_codes.get(code) else return true
  uses_left = @coupons.get((shopper, code))?.uses_left() else show.uses
  @places.count_with_expired(code) <= show.limit - show.ordered
    and @places.uses_with_expired(code, shopper) <= uses_left
}

// ## Orders

pub fn State.order(self, purchase: Purchase) -> Order {
  @orders.get(purchase.key()) else reject(:missing, purchase.order_id)
}

pub fn State.memory_for_returns(self) -> Size {
  var bytes: Size = 0
  for row in @orders.all() { bytes += row.read(order => order.memory_for_returns()) }
  bytes
}

pub fn State.check_order_is_new(self, purchase: Purchase) {
  if @orders.has(purchase.key()) { reject(:exists, purchase.order_id) }
}

// If a coupon is used up, this fails partway, and the store discards the whole change. A coupon
// that has expired or been withdrawn since the quote is honored, because the quote was held.
pub fn State.place_order(edit self, purchase: Purchase, order: Order, holder: Holder) {
  // The order is saved as it was given, under an id that had none.
  claim if succeeds {
    (old @orders).row(purchase.key()) is none and @orders.row(purchase.key()) == order
  }

  // Each show code on it is counted, and takes the place that this cart kept and no other
  // purchase's.
  claim if succeeds {
    every code: Name {
      if order.bill.has_coupon(code) and (old @show_codes).row(code) is some(was) {
        @show_codes.row(code) is some(now)
          and was.ordered < now.ordered <= was.limit
          and (old @places).end_of(Lease { code, purchase, holder }) is not none
      }
    }
  }

  claim every lease: Lease {
    if lease.purchase != purchase { @places.end_of(lease) == (old @places).end_of(lease) }
  }

  claim @has_limits_of(old self)

  @check_order_is_new(purchase)
  for done, discount in order.bill.discounts {
    invariant every i in 0..done {
      it = order.bill.discounts[i]
      if it.source is :coupon and (old @show_codes).row(it.name) is some(was) {
        @show_codes.row(it.name) is some(now)
          and was.ordered < now.ordered
          and (old @places).end_of(Lease { code: it.name, purchase, holder }) is not none
      }
    }

    invariant @has_limits_of(old self)
    invariant every lease: Lease {
      @places.end_of(lease) is none or @places.end_of(lease) == (old @places).end_of(lease)
    }

    invariant every lease: Lease {
      lease.purchase == purchase or @places.end_of(lease) == (old @places).end_of(lease)
    }

    invariant every code: Name {
      keeps_show_code((old @show_codes).row(code), @show_codes.row(code))
        and @show_codes.has(code) == (old @show_codes).has(code)
    }

    invariant every key: (Name, Name) {
      if (old @coupons).row(key) is none
          and @coupons.row(key) is some(coupon)
          and @show_codes.row(key.1) is some(show) {
        is_use_of(coupon, show)
      }
    }

    invariant every key: (Name, Name) {
      keeps_spent((old @coupons).row(key), @coupons.row(key))
        and keeps_terms((old @coupons).row(key), @coupons.row(key))
    }

    invariant every key: (Name, Name) {
      every id in new_uses((old @coupons).row(key), @coupons.row(key)) {
        id == purchase.order_id and key.0 == purchase.shopper and order.bill.has_coupon(key.1)
      }
    }

    if discount.source is :coupon { @spend(purchase, discount.name, holder) }
  }

  @orders.insert(purchase.key(), order)
}

// Returns the refund.
pub fn State.refund(edit self, request: Return) -> Size {
  // Every refund is counted in the saved order, whose refunds can't exceed its charge.
  claim if succeeds {
    (old @orders).row(request.purchase.key()) is some(was)
      and @orders.row(request.purchase.key()) is some(now)
      and now.paid_for_returned() == was.paid_for_returned() + result
  }

  // It's for just the items that were asked for, and they're saved under the return's id.
  claim if succeeds {
    (old @orders).row(request.purchase.key()) is some(was)
      and @orders.row(request.purchase.key()) is some(now)
      and now.adds_return(was, request.id, request.positions)
      and (every at in request.positions { at < now.bill.items.size })
      and result == request.positions.sum(at => now.bill.items[at].paid)
  }

  claim @has_limits_of(old self)

  var order = @order(request.purchase)
  cents = order.take_back(request.id, request.positions)
  if order.unearned_gift() is some(at) { reject(:gift, "{at + 1}") }
  @orders.put(request.purchase.key(), order)
  cents
}

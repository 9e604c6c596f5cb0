// The rules that every change to the stored data has to follow, whichever command makes it.
//
// - A `keeps_rule` is checked after each change. The `proved require` below it proves that no
//   command can break it, including any that's added later, and only works in `rules` itself.
// - The three that use `guard_rule` are checked after each change, and aren't proved.
// - The one about leases is proved, and isn't checked.
//
// A change that fails a check saves nothing. Each rule's function is `inline`, so that its proof
// can follow it through a command's loops.
part of state

pub State is saved_state.Stored {
  fn rules(before: State, after: State, edit tx: saved_state.Tx) {
    // **Coupons.** A Coupon can't list more orders than it has uses, so together these mean that a
    // single-use coupon is on one order at most.
    kept_uses = tx.keeps_rule("a coupon never gets a use back", coupons_stay_spent(before, after))
    proved require kept_uses

    kept_terms =
      tx.keeps_rule("a coupon's terms and expiry never change", terms_are_final(before, after))
    proved require kept_terms

    kept_spending = tx.keeps_rule(
      "a coupon is spent only by a new order whose bill has it",
      uses_have_orders(before, after),
    )
    proved require kept_spending

    tx.guard_rule("an order takes only one of a coupon's uses", orders_take_one_use(before, after))

    kept_paying = tx.keeps_rule(
      "a new order spends each coupon on its bill",
      orders_spend_coupons(before, after),
    )
    proved require kept_paying

    // **Show codes.**
    kept_codes = tx.keeps_rule(
      "a show code keeps its terms, its orders and its withdrawal",
      codes_are_final(before, after),
    )
    proved require kept_codes

    kept_limits = tx.keeps_rule(
      "an order or a withdrawal never changes a limit",
      limits_move_alone(before, after),
    )
    proved require kept_limits

    kept_new = tx.keeps_rule("a new show code is nobody's coupon", codes_are_new(before, after))
    proved require kept_new

    kept_same = tx.keeps_rule(
      "a shopper gets a show code only by using it, on its terms",
      codes_are_same_for_all(before, after),
    )
    proved require kept_same

    tx.guard_rule("a show code counts each order that it's on", codes_count_orders(before, after))

    // **Places.**
    tx.guard_rule(
      "orders and kept places fit in a show code's limit and uses",
      places_fit(before, after),
    )

    // A cart doesn't lose its place when another cart of its purchase lets go of it. The `if`
    // leaves out the tests that break rules on purpose, as `keeps_rule` does by itself.
    // package.stet keeps a command from skipping its proof in that way.
    if not tx.skips_proof {
      proved require if before.places.covers_leases() { after.places.covers_leases() }
    }

    // **Orders.**
    kept_bills =
      tx.keeps_rule("an order keeps its bill and its revision", bills_are_final(before, after))
    proved require kept_bills

    kept_returns =
      tx.keeps_rule("a returned item stays in its return", items_stay_returned(before, after))
    proved require kept_returns

    kept_gifts = tx.keeps_rule(
      "a return leaves a gift only with goods that reach its spend",
      gifts_are_earned(before, after),
    )
    proved require kept_gifts

    // **Offers.**
    kept_revisions =
      tx.keeps_rule("new offers get the next revision", revisions_rise(before, after))
    proved require kept_revisions
  }
}

// ## Coupons

inline fn coupons_stay_spent(before: State, after: State) -> Bool {
  after.coupons.all_changes(before.coupons, (_, was, now) => keeps_spent(was, now))
}

fn keeps_spent(old_coupon: Coupon?, new_coupon: Coupon?) -> Bool {
  was = old_coupon else return true
  now = new_coupon else return false
  now.uses == was.uses
    and now.spent_on.size >= was.spent_on.size
    and every i in 0..was.spent_on.size { now.spent_on[i] == was.spent_on[i] }
}

inline fn terms_are_final(before: State, after: State) -> Bool {
  after.coupons.all_changes(before.coupons, (_, was, now) => keeps_terms(was, now))
}

fn keeps_terms(old_coupon: Coupon?, new_coupon: Coupon?) -> Bool {
  was = old_coupon else return true
  new_coupon is some(now) and now.terms == was.terms and now.expires == was.expires
}

inline fn uses_have_orders(before: State, after: State) -> Bool {
  after.coupons.all_changes(before.coupons, ((shopper, code), was, now) => {
    new_uses(was, now).all(order_id => {
      not before.orders.has((shopper, order_id))
        and after.orders.get((shopper, order_id)) is some(order)
        and order.bill.has_coupon(code)
    })
  })
}

inline fn orders_take_one_use(before: State, after: State) -> Bool {
  after.coupons.all_changes(before.coupons, (_, was, now) => {
    order_ids = new_uses(was, now)
    order_ids.all(id => order_ids.count(other => other == id) == 1)
  })
}

// The ids of the orders that a change has added to a coupon's uses.
fn new_uses(old_coupon: Coupon?, new_coupon: Coupon?) -> List<Name> {
  now = new_coupon else return []
  earlier = old_coupon?.spent_on.size else 0
  copy now.spent_on[min(earlier, now.spent_on.size)..]
}

inline fn orders_spend_coupons(before: State, after: State) -> Bool {
  after.orders.all_changes(before.orders, (key, old_order, new_order) => {
    old_order is not none or (new_order is some(order) and after.has_spent_coupons(key, order))
  })
}

fn State.has_spent_coupons(self, key: PurchaseKey, order: Order) -> Bool {
  (shopper, order_id) = key
  order.bill.discounts.all(discount => {
    discount.source is not :coupon
      or (@coupons.get((shopper, discount.name)) is some(coupon) and coupon.spent_on.has(order_id))
  })
}

// ## Show codes

inline fn codes_are_final(before: State, after: State) -> Bool {
  after.show_codes.all_changes(before.show_codes, (_, was, now) => keeps_show_code(was, now))
}

fn keeps_show_code(old_show: ShowCode?, new_show: ShowCode?) -> Bool {
  was = old_show else return true
  now = new_show else return false
  (now.terms, now.uses, now.expires) == (was.terms, was.uses, was.expires)
    and now.ordered >= was.ordered
    and (now.is_withdrawn or not was.is_withdrawn)
}

// So an order can't make room for itself.
inline fn limits_move_alone(before: State, after: State) -> Bool {
  after.show_codes.all_changes(before.show_codes, (_, old_show, new_show) => {
    was = old_show else return true
    now = new_show else return true
    now.limit == was.limit or (now.ordered, now.is_withdrawn) == (was.ordered, was.is_withdrawn)
  })
}

inline fn codes_are_new(before: State, after: State) -> Bool {
  after.show_codes.all_changes(before.show_codes, (code, was, _) => {
    was is not none or not after.has_coupon_with(code)
  })
}

// So a shopper has no more orders with a show code than its uses.
inline fn codes_are_same_for_all(before: State, after: State) -> Bool {
  after.coupons.all_changes(before.coupons, ((_, code), was, now) => {
    show = after.show_codes.get(code) else return true
    was is not none or (now is some(coupon) and is_use_of(coupon, show))
  })
}

fn is_use_of(coupon: Coupon, show: ShowCode) -> Bool {
  (coupon.terms, coupon.uses, coupon.expires) == (show.terms, show.uses, show.expires)
    and not coupon.spent_on.is_empty()
}

// A ShowCode can't count more orders than its limit, so it's never on more than that.
inline fn codes_count_orders(before: State, after: State) -> Bool {
  changed_codes_count = after.show_codes.all_changes(before.show_codes, (code, _, _) => {
    counts_new_orders(before, after, code)
  })

  changed_codes_count and after.orders.all_changes(before.orders, (_, was, now) => {
    order = now else return true
    was is not none or order.bill.discounts.all(it => counts_new_orders(before, after, it.name))
  })
}

fn counts_new_orders(before: State, after: State, code: Name) -> Bool {
  show = after.show_codes.get(code) else return true
  added = after.orders.total_change(before.orders, order => {
    if order.bill.has_coupon(code) { 1 } else { 0 }
  })

  i128(show.ordered) == i128(before.show_codes.get(code)?.ordered else 0) + added
}

// ## Places

// So each cart that keeps a place can commit.
inline fn places_fit(before: State, after: State) -> Bool {
  new_places_fit = after.places.all_added(before.places, place => {
    after.has_room_for_places(place.purchase.shopper, place.code)
  })

  new_uses_fit = after.coupons.all_changes(before.coupons, ((shopper, code), _, _) => {
    after.has_room_for_places(shopper, code)
  })

  new_limits_fit = after.show_codes.all_changes(before.show_codes, (code, _, now) => {
    show = now else return true
    after.places.count_with_expired(code) <= show.limit - show.ordered
  })

  new_places_fit and new_uses_fit and new_limits_fit
}

fn State.has_room_for_places(self, shopper: Name, code: Name) -> Bool {
  show = @show_codes.get(code) else return true
  uses_left = @coupons.get((shopper, code))?.uses_left() else show.uses
  @places.count_with_expired(code) <= show.limit - show.ordered
    and @places.uses_with_expired(code, shopper) <= uses_left
}

// ## Orders

inline fn bills_are_final(before: State, after: State) -> Bool {
  after.orders.all_changes(before.orders, (_, old_order, new_order) => {
    was = old_order else return true
    new_order is some(now) and now.bill == was.bill and now.revision == was.revision
  })
}

inline fn items_stay_returned(before: State, after: State) -> Bool {
  after.orders.all_changes(before.orders, (_, was, now) => keeps_returned(was, now))
}

fn keeps_returned(old_order: Order?, new_order: Order?) -> Bool {
  was = old_order?.returned_in() else return true
  now = new_order?.returned_in() else return false
  now.size == was.size and every i in 0..was.size { was[i] is none or now[i] == was[i] }
}

inline fn gifts_are_earned(before: State, after: State) -> Bool {
  after.orders.all_changes(before.orders, (_, was, now) => {
    was is none or now?.unearned_gift() is none
  })
}

// ## Offers

// So the revision on an order names the offers that it was priced at.
inline fn revisions_rise(before: State, after: State) -> Bool {
  after.published.all_changes(before.published, (_, was, now) => {
    now is some(offers) and offers.revision == (was?.revision else 0) + 1
  })
}

// These tests break each rule in `State.rules` on purpose, which the commands never do.
import uuid
import ./bill { Bill, Discount, Gift }
import ./coupons { Terms }
import ./offers { Product }

const unspent = Coupon { terms: Terms { benefit: :amount_off(100) } }

const till = uuid.v4([0; 16])
const start = MonotonicTime.distant_past()
const live = ShowCode { terms: unspent.terms, limit: 2 }

fn holder(number: u8) -> Holder { uuid.v4([number; 16]) }

fn purchase_of(shopper: Name, order_id: Name) -> Purchase { Purchase { shopper, order_id } }

fn order_with(code: Name) -> Order {
  var bill = Bill()
  bill.add_item("soap", Product { category: "care", price: 300 })
  bill.deduct(Discount { source: :coupon, name: code, cents: 100 }, [true])
  Order(1, bill)
}

fn State.buy_with_live(edit self, shopper: Name) {
  purchase = purchase_of(shopper, "second")
  @places.keep(Lease { code: "LIVE", purchase, holder: till }, start + 60s)
  @place_order(purchase, order_with("LIVE"), till)
}

// Returns the first rule that this edit of the state breaks.
fn broken_rule_in(before: State, make_edit: fn(edit State) fails rejection.Rejection) -> Text? {
  var after = copy before, tx = saved_state.fake_tx("", Moment.epoch())
  make_edit(edit after)
  saved_state.run_rules(before, after, edit tx)
  tx.broken_rule.map(rule => "{rule}")
}

// The same, in a state where Ann has spent coupon A on the order "first", and still has B and C.
// Bo has a B too. LIVE is a show code, and OOPS was one.
fn broken_rule(make_edit: fn(edit State) fails rejection.Rejection) -> Text? {
  var before = State {}
  _ = before.publish(Offers())
  for code in ["A", "B", "C"] { before.issue("ann", code, unspent) }
  before.issue("bo", "B", unspent)
  for code in ["LIVE", "OOPS"] { before.announce(code, live) }
  before.withdraw("OOPS")
  before.place_order(purchase_of("ann", "first"), order_with("A"), till)
  broken_rule_in(before, make_edit)
}

fn is_allowed(make_edit: fn(edit State) fails rejection.Rejection) -> Bool {
  broken_rule(make_edit) is none
}

test "an order can't have a coupon that it didn't spend" {
  expect is_allowed(state => state.place_order(purchase_of("ann", "second"), order_with("B"), till))
  expect not is_allowed(state => state.orders.put(("ann", "second"), order_with(each("A", "B"))))
}

test "a coupon can't be made usable again" {
  expect not is_allowed(state => state.coupons.put(("ann", "A"), unspent))
  expect not is_allowed(state => state.coupons.remove(("ann", "A")))
  expect not is_allowed(state => {
    _ = state.coupons.update(("ann", "A"), it => { it.uses = 2 })
  })
}

test "a coupon's terms and expiry can't be rewritten" {
  rewritten = each(
    Coupon { ..unspent, terms: Terms { benefit: :amount_off(101) } },
    Coupon { ..unspent, terms: Terms { ..unspent.terms, is_solo: true } },
    Coupon { ..unspent, expires: Moment.epoch() },
  )
  expect is_allowed(state => state.issue("ann", "NEW", rewritten))
  expect broken_rule(state => state.coupons.put(("ann", "B"), rewritten))
    == "a coupon's terms and expiry never change"
}

test "a coupon can't be spent for nothing" {
  (shopper, code, order_id) = each(
    ("ann", "C", "nowhere"),
    ("ann", "C", "first"),
    ("ann", "C", "second"),
    ("bo", "B", "second"),
    ("ann", "NEW", "second"),
  )
  rule = broken_rule(state => {
    state.place_order(purchase_of("ann", "second"), order_with("B"), till)
    state.coupons.put((shopper, code), Coupon { ..unspent, spent_on: [order_id] })
  })

  expect rule == "a coupon is spent only by a new order whose bill has it"
}

test "an order can't take two of a coupon's uses" {
  var bill = order_with("TWICE").bill
  bill.deduct(Discount { source: :coupon, name: "TWICE", cents: 100 }, [true])
  rule = broken_rule(state => {
    state.issue("ann", "TWICE", Coupon { ..unspent, uses: 2 })
    state.place_order(purchase_of("ann", "second"), Order(1, bill), till)
  })

  expect rule == "an order takes only one of a coupon's uses"
}

test "a show code can't be rewritten, removed or brought back" {
  rewritten = each(
    ShowCode { ..live, terms: Terms { benefit: :amount_off(101) } },
    ShowCode { ..live, uses: 2 },
    ShowCode { ..live, expires: Moment.epoch() },
  )
  rule = "a show code keeps its terms, its orders and its withdrawal"
  expect is_allowed(state => state.announce("NEW", rewritten))
  expect broken_rule(state => state.show_codes.put("LIVE", rewritten)) == rule
  expect broken_rule(state => state.show_codes.remove("LIVE")) == rule
  expect broken_rule(state => state.show_codes.put("OOPS", live)) == rule
}

test "a limit can't change along with an order or a withdrawal" {
  expect is_allowed(state => state.set_limit("LIVE", 3, start))
  rule = broken_rule(state => {
    if each(true, false) { state.buy_with_live("ann") } else { state.withdraw("LIVE") }
    state.set_limit("LIVE", 3, start)
  })

  expect rule == "an order or a withdrawal never changes a limit"
}

test "a coupon's code can't become a show code" {
  expect broken_rule(state => state.show_codes.put(each("A", "B"), live))
    == "a new show code is nobody's coupon"
}

test "an order can't have a show code without taking a place, or take one without it" {
  rule = "a show code counts each order that it's on"
  expect is_allowed(state => state.buy_with_live("ann"))
  expect broken_rule(state => state.show_codes.put("LIVE", ShowCode { ..live, ordered: 1 })) == rule
  expect rule == broken_rule(state => {
    for shopper in ["ann", "bo"] { state.buy_with_live(shopper) }
    state.show_codes.put("LIVE", ShowCode { ..live, ordered: each(0, 1) })
  })
}

test "a shopper can't be given a show code, or more uses of it" {
  rule = "a shopper gets a show code only by using it, on its terms"
  expect broken_rule(state => state.coupons.put(("ann", "LIVE"), unspent)) == rule
  expect rule == broken_rule(state => {
    state.buy_with_live("ann")
    state.coupons.put(("ann", "LIVE"), Coupon { ..unspent, uses: 2, spent_on: ["second"] })
  })
}

test "no more places can be kept or ordered than a show code has, or than a shopper has uses" {
  shoppers = each<List<Name>>(["ann", "bo", "cy"], ["ann", "ann"])
  is_last_ordered = each(false, true)
  rule = broken_rule(state => {
    for i, shopper in shoppers {
      if is_last_ordered and i == shoppers.size - 1 {
        state.buy_with_live(shopper)
      } else {
        purchase = purchase_of(shopper, "o{i}")
        state.places.keep(Lease { code: "LIVE", purchase, holder: holder(u8(i + 1)) }, start + 60s)
      }
    }
  })

  expect rule == "orders and kept places fit in a show code's limit and uses"
}

test "a place is kept for exactly 60 seconds, and can't be ordered once another cart has it" {
  var state = State {}
  state.announce("LIVE", ShowCode { ..live, limit: 1 })
  state.keep_places(purchase_of("ann", "first"), ["LIVE"], holder(1), start)
  expect state.places.count_unexpired("LIVE", start + 60s - 1us) == 1
  expect state.keep_places(
    purchase_of("bo", "first"),
    ["LIVE"],
    holder(2),
    start + 60s - 1us,
  ) fails Overtaken {}

  expect state.places.count_unexpired("LIVE", start + 60s) == 0
  state.keep_places(purchase_of("bo", "first"), ["LIVE"], holder(2), start + 60s)
  expect state.place_order(
    purchase_of("ann", "first"),
    order_with("LIVE"),
    holder(1),
  ) fails rejection.Rejection { reason: :expired, .. }
  state.place_order(purchase_of("bo", "first"), order_with("LIVE"), holder(2))
}

test "no change can lower a limit below the places that are kept" {
  var before = State {}
  before.announce("LIVE", live)
  before.keep_places(purchase_of("ann", "first"), ["LIVE"], holder(1), start)
  before.keep_places(purchase_of("bo", "first"), ["LIVE"], holder(2), start)

  lowered = ShowCode { ..live, limit: 1 }
  expect broken_rule_in(before, state => state.show_codes.put("LIVE", lowered))
    == "orders and kept places fit in a show code's limit and uses"
}

test "a place stands in the way of a lower limit for exactly 60 seconds" {
  var state = State {}
  state.announce("LIVE", live)
  state.keep_places(purchase_of("ann", "first"), ["LIVE"], holder(1), start)
  state.keep_places(purchase_of("bo", "first"), ["LIVE"], holder(2), start + 1s)
  expect state.set_limit("LIVE", 1, start + 60s - 1us) fails rejection.Rejection {
    reason: :in_use,
    ..,
  }

  state.set_limit("LIVE", 1, start + 60s)
  state.place_order(purchase_of("bo", "first"), order_with("LIVE"), holder(2))
}

test "a code that was withdrawn while a quote was being made gives it no place" {
  var state = State {}
  state.announce("LIVE", live)
  state.withdraw("LIVE")
  expect state.keep_places(purchase_of("ann", "first"), ["LIVE"], till, start) fails Overtaken {}
}

test "offers can't change under the same revision, or be removed" {
  expect is_allowed(state => { _ = state.publish(state.offers().value) })

  var offers = Offers()
  offers.set_product("soap", Product { category: "care", price: 1 })
  offers.revision = each(0, 1, 3)
  rule = "new offers get the next revision"
  expect broken_rule(state => state.published.put(current, Frozen.of(offers))) == rule
  expect broken_rule(state => state.published.remove(current)) == rule
}

test "an order can't be replaced or removed" {
  expect broken_rule(state => state.orders.put(("ann", "first"), Order(2, order_with("A").bill)))
    == "an order keeps its bill and its revision"
  expect not is_allowed(state => state.orders.put(("ann", "first"), Order(1, Bill())))
  expect not is_allowed(state => state.orders.remove(("ann", "first")))
}

test "a return can't be undone" {
  var before = State {}
  before.issue("ann", "A", unspent)
  before.place_order(purchase_of("ann", "first"), order_with("A"), till)
  request = ReturnRequest { purchase: purchase_of("ann", "first"), id: "r1", positions: [0] }
  expect before.refund(request) == 200
  expect broken_rule_in(before, state => state.orders.put(("ann", "first"), order_with("A")))
    == "a returned item stays in its return"
}

test "no change can take back the goods and leave their gift" {
  var bill = Bill(), before = State {}
  product = Product { category: "care", price: 300 }
  bill.add_item("soap", product)
  bill.add_gift(Gift { name: "bonus", spend: 300, sku: "comb", product })
  before.place_order(purchase_of("ann", "first"), Order(1, bill), till)

  var order = Order(1, bill)
  expect order.take_back("r1", [0]) == 300
  expect broken_rule_in(before, state => state.orders.put(("ann", "first"), order))
    == "a return leaves a gift only with goods that reach its spend"
}

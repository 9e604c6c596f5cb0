// These tests break each rule in `State.rules` on purpose, which the commands never do.
import ./bill { Bill, Discount }
import ./coupons { Terms }
import ./offers { Product }

const unspent = Coupon { terms: Terms { benefit: :amount_off(100) } }

fn order_with(code: Name) -> Order {
  var bill = Bill()
  bill.add_item("soap", Product { category: "care", price: 300 })
  bill.deduct(Discount { source: :coupon, name: code, cents: 100 }, [true])
  Order(1, bill)
}

// Returns whether the rules allow this edit, once Ann has spent coupon A on the order "first", and
// still has B.
fn is_allowed(make_edit: fn(edit State) fails rejection.Rejection) -> Bool {
  var before = State {}
  for code in ["A", "B"] { before.issue("ann", code, unspent) }
  before.place_order("ann", "first", order_with("A"))

  var after = copy before, tx = saved_state.fake_tx("", Moment.epoch())
  make_edit(edit after)
  saved_state.run_rules(before, after, edit tx)
  tx.broken_rule is none
}

test "an order can't have a coupon that it didn't spend" {
  expect is_allowed(state => state.place_order("ann", "second", order_with("B")))
  expect not is_allowed(state => state.orders.put(("ann", "second"), order_with(each("A", "B"))))
}

test "a coupon can't be made usable again" {
  expect not is_allowed(state => state.coupons.put(("ann", "A"), unspent))
  expect not is_allowed(state => state.coupons.remove(("ann", "A")))
  expect not is_allowed(state => {
    _ = state.coupons.update(("ann", "A"), it => { it.uses = 2 })
  })
}

test "an order can't be replaced or removed" {
  expect not is_allowed(state => state.orders.put(("ann", "first"), Order(1, Bill())))
  expect not is_allowed(state => state.orders.remove(("ann", "first")))
}

test "a return can't be undone" {
  var before = State {}
  before.issue("ann", "A", unspent)
  before.place_order("ann", "first", order_with("A"))
  expect before.refund(Return { shopper: "ann", order_id: "first", id: "r1", positions: [0] })
    == 200

  var after = copy before, tx = saved_state.fake_tx("", Moment.epoch())
  after.orders.put(("ann", "first"), order_with("A"))
  saved_state.run_rules(before, after, edit tx)
  expect tx.broken_rule is not none
}

import ./offers { Product }

// A cart with 1,000 of care and 3,000 of home goods.
fn sample_bill() -> Bill {
  var bill = Bill()
  bill.add_item("soap", Product { category: "care", price: 1_000 })
  bill.add_item("towel", Product { category: "home", price: 3_000 })
  bill
}

fn permits(combination: [Terms]) -> Bool {
  is_permitted(combination.map(terms => Candidate { code: "C", terms }), sample_bill())
}

const plain = Terms { benefit: :amount_off(100) }

test cents_off {
  :amount_off(500), 2_000       => 500
  :amount_off(500), 499         => 499
  :percent_off(15, none), 999   => 149
  :percent_off(15, 100), 999    => 100
  :percent_off(100, 5_000), 999 => 999
}

test "a minimum spend counts only the covered goods, before any coupon" {
  expect permits([Terms { ..plain, min_spend: 4_000 }, Terms { ..plain, min_spend: 4_000 }])
  expect not permits([Terms { ..plain, min_spend: 4_001 }])
  expect permits([Terms { ..plain, category: "care", min_spend: 1_000 }])
  expect not permits([plain, Terms { ..plain, category: "care", min_spend: 1_001 }])
}

test "a solo coupon stands alone, and a group gives one coupon" {
  solo = Terms { ..plain, is_solo: true }
  expect permits([]) and permits([solo]) and permits([plain, plain])
  expect not permits([solo, plain]) and not permits([plain, solo])

  red = Terms { ..plain, group: "red" }
  expect permits([red, plain, Terms { ..plain, group: "blue" }])
  expect not permits([red, plain, red])
}

test "percentages apply before amounts, and a category before the whole cart" {
  coupons = [
    Candidate { code: "A", terms: Terms { benefit: :amount_off(140) } },
    Candidate { code: "B", terms: Terms { benefit: :amount_off(350), category: "care" } },
    Candidate { code: "C", terms: Terms { benefit: :percent_off(10, none) } },
    Candidate { code: "D", terms: Terms { benefit: :percent_off(50, none), category: "care" } },
  ]
  bill = with_coupons(sample_bill(), in_stacking_order(coupons))
  expect bill.discounts.map(it => "{it.name}={it.cents}") == ["D=500", "C=350", "B=350", "A=140"]
  expect bill.items.map(item => item.paid) == [95, 2_565]
}

import ./coupons { Terms }
import ./offers { Product }

// Returns the codes that win on a cart of 1,000, and the total.
fn winner(coupons: [(Str, Terms)]) -> Text {
  var bill = Bill()
  bill.add_item("soap", Product { category: "care", price: 1_000 })
  outcomes = compare(bill, coupons.map(((code, terms)) => Candidate { code, terms }))
  best = cheapest(outcomes) else panic("no outcomes")
  "{best.combination.map(coupon => coupon.code).join("+")}={best.total}"
}

fn off(cents: u16) -> Terms { Terms { benefit: :amount_off(cents) } }

test "two small coupons can beat the largest one" {
  solo = Terms { ..off(500), is_solo: true }
  expect winner([("A", off(300)), ("B", off(201)), ("SOLO", solo)]) == "A+B=499"
  expect winner([("A", off(300)), ("B", off(199)), ("SOLO", solo)]) == "SOLO=500"
}

test "at an equal price, fewer coupons are spent" {
  expect winner([("A", off(300)), ("B", off(200)), ("S", Terms { ..off(500), is_solo: true })])
    == "S=500"
  expect winner([("A", off(300)), ("ALL", off(1_000))]) == "ALL=0"
  expect winner([("HOME", Terms { ..off(300), category: "home" })]) == "=1000"
}

test "a cart may have no coupons" { expect winner([]) == "=1000" }

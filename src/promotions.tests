import random
import ./model
import ./offers { Promotion }
import ./orders { Order }
import ./replies

// Soap costs 300, a comb 100 and a towel 1,000.
fn promote(promotions: [(Name, Promotion)], goods: [Name]) -> Promoted {
  var offers = Offers()
  offers.set_product("soap", Product { category: "care", price: 300 })
  offers.set_product("comb", Product { category: "care", price: 100 })
  offers.set_product("towel", Product { category: "home", price: 1_000 })
  for (name, promotion) in promotions { offers.set_promotion(name, promotion) }
  apply(offers, goods)
}

fn paid(bill: Bill) -> Text { bill.items.map(item => "{item.sku}={item.paid}").join(" ") }

test "a bundle is made as often as it fits, and covers only its own items" {
  bill = promote(
    [("set", :bundle(560, ["soap", "comb", "soap"]))],
    ["soap", "towel", "soap", "comb", "soap", "soap", "comb", "soap"],
  ).bill
  expect paid(bill) == "comb=80 comb=80 soap=240 soap=240 soap=240 soap=240 soap=300 towel=1000"
  expect bill.discounts == [Discount { source: :bundle, name: "set", cents: 280 }]
}

test "an item is in one bundle at most, and the larger saving goes first" {
  bill = promote(
    [("a", :bundle(360, ["soap", "comb"])), ("b", :bundle(650, ["soap", "towel"]))],
    ["soap", "comb", "towel"],
  ).bill
  expect paid(bill) == "comb=100 soap=150 towel=500"
}

test "a bundle that saves nothing is ignored" {
  expect promote([("dear", :bundle(each(300, 301), ["soap"]))], ["soap"]).bill.discounts == []
}

test "only the best threshold applies, and it's judged after bundles" {
  thresholds: List<(Name, Promotion)> = [
    ("low", :threshold(300, 30)),
    ("high", :threshold(600, 90)),
  ]
  expect promote(thresholds, ["comb", "comb"]).bill.total == 200
  expect promote(thresholds, ["soap"]).bill.total == 270
  expect promote(thresholds, ["soap", "soap"]).bill.total == 510

  with_pair = thresholds + [("pair", :bundle(599, ["soap", "soap"]))]
  expect promote(with_pair, ["soap", "soap"]).bill.total == 569
}

test "a lower threshold wins if it takes off more than a higher one" {
  thresholds: List<(Name, Promotion)> = [
    ("high", :threshold(900, 50)),
    ("low", :threshold(300, 80)),
  ]
  expect promote(thresholds, ["towel"]).bill.discounts
    == [Discount { source: :threshold, name: "low", cents: 80 }]
}

test "a threshold never takes off more than the goods cost" {
  expect paid(promote([("huge", :threshold(0, 5_000))], ["soap", "comb"]).bill) == "comb=0 soap=0"
}

test "the gift is the highest one reached, even if a threshold then lowers the total" {
  promotions: List<(Name, Promotion)> = [
    ("small", :gift(300, "comb")),
    ("big", :gift(1_000, "soap")),
    ("cut", :threshold(300, 200)),
  ]
  expect promote(promotions, ["comb"]).gift is none
  expect promote(promotions, ["soap"]).gift?.name == "small"
  expect promote(promotions, ["towel"]).gift?.name == "big"
}

test "a gift's discount covers only the gift" {
  Promoted { bill: goods, gift } =
    promote([("bonus", :gift(900, "comb"))], ["soap", "soap", "soap"])
  var bill = goods
  bill.add_gift(gift else panic("the gift was reached"))
  expect paid(bill) == "soap=300 soap=300 soap=300 comb=0"
}

test "a tie goes to the name that sorts first, whichever was set first" {
  (one, other): (Promotion, Promotion) = each(
    (Promotion.bundle(350, ["soap", "comb"]), Promotion.bundle(250, ["soap"])),
    (Promotion.threshold(100, 50), Promotion.threshold(400, 50)),
    (Promotion.gift(400, "comb"), Promotion.gift(400, "towel")),
  )
  (name, other_name) = each(("a", "b"), ("b", "a"))
  promotions: List<(Name, Promotion)> = [(name, one), (other_name, other)]
  Promoted { bill: goods, gift } =
    promote(each(promotions, promotions.reversed()), ["soap", "comb"])

  var bill = goods
  if gift is some(reached) { bill.add_gift(reached) }
  expect bill.discounts.map(discount => discount.name) == ["a"]
}

test "the bundles, the threshold and the gift are the model's" (seed: u64) {
  var rng = random.new(seed)
  for _ in 0..20 {
    show = model.draw_show(edit rng)
    goods = model.draw_goods(edit rng)
    var expected = model.before_coupons(show, goods)
    expected.add_gift(show, goods)

    promoted = apply(show.offers(), goods)
    var bill = promoted.bill
    if promoted.gift is some(gift) { bill.add_gift(gift) }
    expect replies.show_order(Order(1, bill))
      == "{expected.breakdown()}offers 1\nOK {expected.total()} 0"
  }
}

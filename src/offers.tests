import ./rejection { Rejection }

const soap = Product { category: "care", price: 300 }

test "a promotion can't name a product that isn't listed" {
  var offers = Offers()
  promotion = each(Promotion.bundle(500, ["soap", "soap"]), Promotion.gift(1_000, "soap"))
  expect offers.set_promotion("deal", promotion) fails Rejection { reason: :missing, .. }

  offers.set_product("soap", soap)
  offers.set_promotion("deal", promotion)
  expect offers.delist("soap") fails Rejection { reason: :in_use, subject: "deal" }

  offers.end_promotion("deal")
  offers.delist("soap")
  expect offers == Offers()
}

test "offers that are full can still be changed" {
  var offers = Offers()
  for i in 0..max_products { offers.set_product("p{i}", soap) }
  for i in 0..max_promotions { offers.set_promotion("t{i}", :threshold(i, 1)) }

  expect offers.set_product("more", soap) fails Rejection { reason: :too_many, .. }
  expect offers.set_promotion("more", :threshold(1, 1)) fails Rejection { reason: :too_many, .. }
  expect offers.set_product("p0", soap) succeeds
  expect offers.set_promotion("t0", :threshold(1, 1)) succeeds
}

test "only what's there can be removed" {
  var offers = Offers()
  expect offers.delist("soap") fails Rejection { reason: :missing, subject: "soap" }
  expect offers.end_promotion("deal") fails Rejection { reason: :missing, subject: "deal" }
}

import random
import ./carts { max_coupons }
import ./coupons { Benefit, Coupon, Percent, Terms }
import ./model
import ./offers { Product }
import ./orders { Order }
import ./replies

// Quotes a cart whose coupons are all unspent, and never expire.
fn quote_usable(offers: Offers, goods: [Name], coupons: [Candidate]) -> Quote {
  presented = coupons.map(it => Presented { code: it.code, coupon: Coupon { terms: it.terms } })
  quote(offers, goods, presented, Moment.epoch())
}

test "a coupon is left out once its last use is spent, and from the moment that it expires" {
  var offers = Offers()
  offers.set_product("soap", Product { category: "care", price: 1_000 })
  now = Moment.epoch() + 1h
  twice = Coupon { terms: Terms { benefit: :amount_off(100) }, uses: 2, spent_on: ["first"] }
  coupons = [
    Presented { code: "ONE-LEFT", coupon: twice },
    Presented { code: "SPENT", coupon: Coupon { ..twice, spent_on: ["first", "second"] } },
    Presented { code: "NEARLY", coupon: Coupon { ..twice, expires: now + 1ms } },
    Presented { code: "ENDED", coupon: Coupon { ..twice, expires: now } },
    Presented { code: "BOTH", coupon: Coupon { ..twice, uses: 1, expires: now } },
  ]
  quoted = quote(offers, ["soap"], coupons, now)

  expect quoted.bill.discounts.map(discount => discount.name) == ["NEARLY", "ONE-LEFT"]
  expect quoted.lapsed == [("SPENT", :spent), ("ENDED", :expired), ("BOTH", :spent)]
  expect quoted.skipped == []
}

test "each coupon that's left out has a reason" {
  var offers = Offers()
  offers.set_product("soap", Product { category: "care", price: 1_000 })
  off = Terms { benefit: :amount_off(100) }
  solo = Candidate { code: "SOLO", terms: Terms { benefit: :amount_off(150), is_solo: true } }
  quoted = quote_usable(
    offers,
    ["soap"],
    [
      Candidate { code: "B", terms: off },
      Candidate { code: "HOME", terms: Terms { ..off, category: "home" } },
      Candidate { code: "BIG", terms: Terms { ..off, min_spend: 1_250 } },
      solo,
      Candidate { code: "A", terms: off },
    ],
  )

  expect quoted.bill.total == 800 and quoted.used.map(coupon => coupon.code) == ["A", "B"]
  expect quoted.skipped == [
    Skipped { code: "HOME", reason: :no_goods },
    Skipped { code: "BIG", reason: :short(250) },
    Skipped { code: "SOLO", reason: :outdone(Outcome { combination: [solo], total: 850 }) },
  ]
}

// ## The whole reply, against src/model.tests

fn checked_reply(edit rng: random.Rng, coupon_count: Size) -> Text {
  now = Moment.epoch() + 1h
  show = model.draw_show(edit rng)
  goods = model.draw_goods(edit rng)
  coupons = model.draw_coupons(edit rng, coupon_count, now)
  reply = replies.show_quote(quote(show.offers(), goods, coupons, now))
  expect reply == model.price(show, goods, coupons, now).reply
  reply
}

test "a quote's breakdown and reasons are the model's, with any number of coupons" (seed: u64) {
  var rng = random.new(seed)
  for count in 0..=max_coupons { _ = checked_reply(edit rng, count) }
}

test "the drawn carts reach every kind of discount and every reason" {
  var rng = random.new(1)
  seen = List.filled_by(100, _ => checked_reply(edit rng, max_coupons))
  for word in [
    "bundle", "threshold", "coupon", "gift", "spent", "expired", "no_goods", "short", "outdone",
    "withdrawn", "sold_out", "held",
  ] {
    expect seen.count(reply => reply.contains(" {word}")) >= 10
  }
}

// ## Harms, whatever the rules are

test "renaming a cart's coupons never changes its total" (seed: u64) {
  var rng = random.new(seed)
  for count in 2..=max_coupons {
    offers = model.draw_show(edit rng).offers()
    goods = model.draw_goods(edit rng)

    // Some have the same benefit on other terms, so that only their codes are left to order them.
    var terms = List.filled_by(count, _ => model.draw_terms(edit rng))
    for i in 1..count {
      if rng.below(3) == 0 { terms[i].benefit = terms[i - 1].benefit }
    }

    var codes = List.filled_by(count, i => Name("C{i}")), totals = Set<Int>()
    for _ in 0..4 {
      rng.shuffle(edit codes)
      coupons = List.filled_by(count, i => Candidate { code: codes[i], terms: terms[i] })
      totals.add(quote_usable(offers, goods, coupons).bill.total)
    }

    expect totals.size == 1
  }
}

// How many combinations are permitted, and how far each coupon is below its minimum.
fn minimums(quoted: Quote) -> (Size, List<Skipped>) {
  (quoted.compared, quoted.skipped.filter(it => it.reason is :short(_)))
}

test "a threshold never puts a coupon below its minimum, or further below it" (seed: u64) {
  var rng = random.new(seed)
  for count in 1..=max_coupons {
    var show = model.draw_show(edit rng)
    goods = model.draw_goods(edit rng)
    coupons = model.draw_coupons(edit rng, count, Moment.epoch())
    show.promotions.push(("always", :threshold(0, model.draw_cents(edit rng, 10))))
    quoted = quote(show.offers(), goods, coupons, Moment.epoch())

    show.promotions.retain(((_, promotion)) => promotion is not :threshold(_, _))
    expect minimums(quoted) == minimums(quote(show.offers(), goods, coupons, Moment.epoch()))
  }
}

// ## A plain model, written from README.md
// It has one item in each category, so that it needs nothing of how a discount is spread among
// the items of one.

type Small = Int where 0 <= it <= 3_000
type Category = care | home
type Group = red | blue
type Off = percent(Percent, Small?) | cents(Small)
data Sample { off: Off, category: Category?, min_spend: Small, group: Group?, is_solo: Bool }
type Samples = List<Sample> where it.size <= 6

fn cost_for(sample: Sample, care: Int, home: Int) -> Int {
  match sample.category {
    none => care + home
    some(:care) => care
    some(:home) => home
  }
}

fn model_permits(picked: [Sample], care: Int, home: Int) -> Bool {
  picked.all(sample => cost_for(sample, care, home) >= sample.min_spend)
    and (picked.size == 1 or picked.count(sample => sample.is_solo) == 0)
    and Group.all.all(group => picked.count(sample => sample.group == group) <= 1)
}

// Each sort is stable, so the last one counts most.
fn model_order(picked: [Sample]) -> List<Sample> {
  picked
    .sorted_by(sample => match sample.off {
      :percent(percent, _) => Int(percent)
      :cents(amount) => Int(amount)
    })
    .sorted_by(sample => if sample.off is :percent(_, some(cap)) { -cap } else { 0 })
    .sorted_by(sample => sample.category is none)
    .sorted_by(sample => sample.off is :percent(_, some(_)))
    .sorted_by(sample => sample.off is :cents(_))
}

fn model_total(picked: [Sample], care_price: Int, home_price: Int) -> Int {
  var care = care_price, home = home_price
  for sample in model_order(picked) {
    cost = cost_for(sample, care, home)
    cents = match sample.off {
      :percent(percent, cap) => min(cost * percent / 100, cap else cost)
      :cents(amount) => min(amount, cost)
    }

    if cents == 0 { continue }
    from_care = if sample.category == :home { 0 } else { cents * care / cost }
    care -= from_care
    home -= cents - from_care
  }

  care + home
}

fn to_candidate(number: Int, sample: Sample) -> Candidate {
  benefit: Benefit = match sample.off {
    :percent(percent, cap) => :percent_off(percent, cap)
    :cents(amount) => :amount_off(amount)
  }

  terms = Terms {
    benefit,
    category: sample.category.map(category => Name(category.name)),
    min_spend: sample.min_spend,
    group: sample.group.map(group => Name(group.name)),
    is_solo: sample.is_solo,
  }

  Candidate { code: "C{number}", terms }
}

test "a quote is the model's cheapest combination" (care: Small, home: Small, samples: Samples) {
  var permitted = List<(Int, Int)>()
  for mask in 0..(1 << samples.size) {
    var picked = List<Sample>()
    for i, sample in samples {
      if (mask >> i) & 1 == 1 { picked.push(sample) }
    }

    if model_permits(picked, care, home) {
      permitted.push((model_total(picked, care, home), picked.size))
    }
  }

  var offers = Offers()
  offers.set_product("soap", Product { category: "care", price: care })
  offers.set_product("towel", Product { category: "home", price: home })
  coupons = List.filled_by(samples.size, i => to_candidate(i, samples[i]))
  quoted = quote_usable(offers, ["towel", "soap"], coupons.reversed())

  expect permitted.min() == (quoted.bill.total, quoted.used.size)
  expect quoted.compared == permitted.size
  expect quoted.used.size + quoted.skipped.size == samples.size
}

// ## Whole shows

type Sku = soap | comb | towel
type Contents = List<Sku> where 1 <= it.size <= 3
type Deal = bundle(Small, Contents) | threshold(Small, Small) | gift(Small, Sku)
type Deals = List<Deal> where it.size <= 6
type Goods = List<Sku> where it.size <= 12

fn to_offers(prices: [Small; 3], deals: [Deal]) -> Offers {
  var offers = Offers()
  for sku in Sku.all {
    category = if sku is :towel { "home" } else { "care" }
    offers.set_product(sku.name, Product { category, price: prices[Int(sku)] })
  }

  for at, deal in deals {
    offers.set_promotion("deal-{at}", match deal {
      :bundle(price, skus) => :bundle(price, skus.map(sku => Name(sku.name)))
      :threshold(spend, off) => :threshold(spend, off)
      :gift(spend, sku) => :gift(spend, sku.name)
    })
  }

  offers
}

test "in any show, each discount goes wholly to its own goods, and the refunds come to the charge" (
  prices: [Small; 3],
  deals: Deals,
  goods: Goods,
  samples: Samples,
) {
  offers = to_offers(prices, deals)
  skus = goods.map(sku => Name(sku.name))
  coupons = List.filled_by(samples.size, i => to_candidate(i, samples[i]))
  quoted = quote_usable(offers, skus, coupons)
  bill = quoted.bill
  expect bill.total <= goods.sum(sku => Int(prices[Int(sku)]))
  expect bill == quote_usable(offers, skus.reversed(), coupons.reversed()).bill
  expect bill.discounts.filter(it => it.source is :coupon).map(it => it.name)
    == quoted.used.map(coupon => coupon.code)

  var spread_cents = List.filled(bill.discounts.size, 0)
  for at, item in bill.items {
    expect item.shares.count(share => bill.discounts[share.discount].source is :bundle) <= 1
    for share in item.shares {
      spread_cents[share.discount] += share.cents
      discount = bill.discounts[share.discount]
      expect at < goods.size or discount.source is :gift
      if offers.promotions.get(discount.name) is some(:bundle(_, contents)) {
        expect contents.has(item.sku)
      }

      if coupons.first_where(coupon => coupon.code == discount.name) is some(coupon) {
        expect (coupon.terms.category else item.category) == item.category
      }
    }
  }

  expect spread_cents == bill.discounts.map(discount => Int(discount.cents))

  var order = Order(1, bill), refunds = 0
  for at in reverse 0..bill.items.size { refunds += order.take_back("r{at}", [at]) }
  expect refunds == bill.total and order.refunded() == bill.total
}

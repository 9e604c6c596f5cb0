// A slow, plain model of how a cart is priced, written from README.md and NOTES.md. It shares the
// code's types but calls none of its functions, so that one slip can't be in both.
import random
import ./coupons { Benefit, Coupon, Kept, Presented, Supply, Terms }
import ./offers { Offers, Product, Promotion }
import ./units { Name }

// The promotions are in the order in which the host set them.
pub data Show { products: Map<Name, Product>, promotions: List<(Name, Promotion)> }

// `counts_as` is what the line cost after bundles, or 0 for a gift.
pub data Line { sku: Name, product: Product, paid: Int, shares: Text = "", counts_as: Int = 0 }

// `gift_spend` is set if the last line is a gift.
pub data Receipt { lines: List<Line> = [], discounts: List<Text> = [], gift_spend: Int? = none }

// ## Receipts

fn Receipt.add(edit self, show: Show, sku: Name) {
  product = show.products[sku]
  @lines.push(Line { sku, product, paid: product.price })
}

fn Receipt.everything(self) -> List<Int> { List.filled_by(@lines.size, at => at) }

fn Receipt.cost(self, positions: [Int]) -> Int { positions.sum(at => @lines[at].paid) }

pub fn Receipt.total(self) -> Int { @cost(@everything()) }

// The shares so far always come to their exact proportion, rounded down.
fn Receipt.take_off(edit self, label: Str, cents: Int, positions: [Int]) {
  @discounts.push("{label} {cents}")
  if cents == 0 { return }

  whole = @cost(positions)
  var cost_so_far = 0, given = 0
  for at in positions.sorted() {
    cost_so_far += @lines[at].paid
    share = cents * cost_so_far / whole - given
    given += share
    @lines[at].paid -= share
    if share > 0 { @lines[at].shares.add(" {@discounts.size}:{share}") }
  }
}

pub fn Receipt.breakdown(self) -> Text {
  var text = ""
  for at, line in @lines {
    text.add("item {at + 1} {line.sku} {line.product.price} {line.paid}{line.shares}\n")
  }

  for at, discount in @discounts { text.add("discount {at + 1} {discount}\n") }

  text
}

// ## Promotions

// Returns the promotion with the highest score, or at a tie the one whose name sorts first.
fn best(show: Show, score: fn(Name, Promotion) -> Int?) -> (Name, Promotion)? {
  var winner: (Name, Promotion)? = none, highest = -1
  for (name, promotion) in show.promotions.sorted_by(((name, _)) => name[..]) {
    if score(name, promotion) is some(points) and points > highest {
      winner = (name, promotion)
      highest = points
    }
  }

  winner
}

fn saving(show: Show, price: Int, skus: [Name]) -> Int {
  skus.sum(sku => Int(show.products[sku].price)) - price
}

fn with_bundles(show: Show, goods: [Name]) -> Receipt {
  var receipt = Receipt {}
  for sku in goods.sorted() { receipt.add(show, sku) }

  var loose = receipt.everything(), tried = List<Name>()
  loop {
    next = best(show, (name, promotion) => match promotion {
      :bundle(price, skus) if saving(show, price, skus) > 0 and not tried.has(name) =>
        saving(show, price, skus)
      else => none
    })

    some((name, :bundle(price, skus))) = next else return receipt
    tried.push(name)
    var times = goods.size
    for sku in skus {
      in_stock = loose.count(at => receipt.lines[at].sku == sku)
      times = min(times, in_stock / skus.count(other => other == sku))
    }

    var bundled = List<Int>()
    for _ in 0..times {
      for sku in skus {
        first = loose.find_where(at => receipt.lines[at].sku == sku) else panic("it was counted")
        bundled.push(loose.remove(first))
      }
    }

    if times > 0 {
      receipt.take_off("bundle {name}", times * saving(show, price, skus), bundled)
    }
  }
}

pub fn before_coupons(show: Show, goods: [Name]) -> Receipt {
  var receipt = with_bundles(show, goods)
  for edit line in receipt.lines { line.counts_as = line.paid }
  spend = receipt.total()
  threshold = best(show, (_, promotion) => match promotion {
    :threshold(needed, off) if spend >= needed => Int(off)
    else => none
  })

  if threshold is some((name, :threshold(_, off))) and off > 0 and spend > 0 {
    receipt.take_off("threshold {name}", min(off, spend), receipt.everything())
  }

  receipt
}

pub fn Receipt.add_gift(edit self, show: Show, goods: [Name]) {
  spend = with_bundles(show, goods).total()
  gift = best(show, (_, promotion) => match promotion {
    :gift(needed, _) if spend >= needed => Int(needed)
    else => none
  })

  some((name, :gift(needed, sku))) = gift else return
  @add(show, sku)
  @take_off("gift {name}", show.products[sku].price, [goods.size])
  @gift_spend = needed
}

// ## Coupons

data Option { codes: List<Name>, receipt: Receipt }

fn Receipt.goods_for(self, terms: Terms) -> List<Int> {
  category = terms.category else return @everything()
  @everything().filter(at => @lines[at].product.category == category)
}

fn Receipt.spend_for(self, terms: Terms) -> Int {
  @goods_for(terms).sum(at => @lines[at].counts_as)
}

// The lower value goes first, and each of these only breaks the ties of those before it.
fn precedence(terms: Terms) -> List<Int> {
  scope = if terms.category is none { 1 } else { 0 }
  match terms.benefit {
    :percent_off(percent, none) => [0, scope, percent]
    :percent_off(percent, some(cap)) => [1, scope, -cap, percent]
    :amount_off(cents) => [2, scope, cents]
  }
}

fn stacking_order(coupons: [Presented]) -> List<Presented> {
  coupons.sorted_by(it => it.code[..]).sorted_by(it => precedence(it.coupon.terms))
}

fn permits(before: Receipt, picked: [Terms]) -> Bool {
  groups = picked.filter_map(terms => terms.group)
  picked.all(terms => before.spend_for(terms) >= terms.min_spend)
    and (picked.size == 1 or not picked.any(terms => terms.is_solo))
    and Set.of(groups).size == groups.size
}

fn Receipt.use_coupon(edit self, code: Name, terms: Terms) {
  goods = @goods_for(terms)
  cost = @cost(goods)
  limits: List<Int> = match terms.benefit {
    :amount_off(cents) => [cost, cents]
    :percent_off(percent, none) => [cost * percent / 100]
    :percent_off(percent, some(cap)) => [cost * percent / 100, cap]
  }

  @take_off("coupon {code}", limits.sorted()[0], goods)
}

// Every permitted combination, with the best first.
fn ranked_options(before: Receipt, usable: [Presented]) -> List<Option> {
  ordered = stacking_order(usable)
  var options = List<Option>()
  for mask in 0..(1 << ordered.size) {
    var picked = List<Presented>()
    for i, it in ordered {
      if (mask >> i) & 1 == 1 { picked.push(it) }
    }

    if not permits(before, picked.map(it => it.coupon.terms)) { continue }
    var receipt = copy before
    for it in picked { receipt.use_coupon(it.code, it.coupon.terms) }
    options.push(Option { codes: picked.map(it => it.code), receipt })
  }

  options.sorted_by(option => (option.receipt.total(), option.codes.size))
}

fn reason(it: Presented, before: Receipt, options: [Option]) -> Text {
  if before.goods_for(it.coupon.terms).is_empty() { return "no_goods" }
  missing = it.coupon.terms.min_spend - before.spend_for(it.coupon.terms)
  if missing > 0 { return "short {missing}" }
  option = options.first_where(option => option.codes.has(it.code)) else panic("it can go alone")
  "outdone {option.receipt.total()} {option.codes.join(" ")}"
}

// Every reason why a coupon isn't available, in README.md's order.
pub fn obstacles(it: Presented, now: Moment) -> List<Text> {
  uses_left = it.coupon.uses - it.coupon.spent_on.size
  show = it.supply
  reasons: List<(Text, Bool)> = [
    ("spent", uses_left == 0),
    ("withdrawn", show?.is_withdrawn == true),
    ("expired", it.coupon.expires is some(end) and end <= now),
    ("sold_out", show?.places_left == 0),
    ("held", show is some(left) and left.kept.places >= left.places_left),
    ("held", show is some(left) and left.kept.uses >= uses_left),
  ]
  reasons.filter(reason => reason.1).map(reason => reason.0)
}

// `codes` are the coupons that won, and `reply` is the whole reply to QUOTE.
pub data Priced { receipt: Receipt, codes: List<Name>, reply: Text }

pub fn price(show: Show, goods: [Name], coupons: [Presented], now: Moment) -> Priced {
  var usable = List<Presented>(), skipped = ""
  for it in coupons {
    if obstacles(it, now).first() is some(obstacle) {
      skipped.add("skipped {it.code} {obstacle}\n")
    } else {
      usable.push(it)
    }
  }

  before = before_coupons(show, goods)
  options = ranked_options(before, usable)
  codes = options[0].codes
  for it in usable {
    if not codes.has(it.code) {
      skipped.add("skipped {it.code} {reason(it, before, options)}\n")
    }
  }

  var receipt = copy options[0].receipt
  receipt.add_gift(show, goods)
  reply = "{receipt.breakdown()}{skipped}compared {options.size}\nOK {receipt.total()}"
  Priced { receipt, codes, reply }
}

// ## Drawing shows
// The amounts are mostly round, so that ties and exact minimums are common.

const catalog: List<Name> = ["soap", "comb", "towel", "lamp", "Zip"]
const categories: List<Name> = ["care", "home", "toys"]

pub fn pick<T: Copy>(edit rng: random.Rng, choices: [T]) -> T { choices[rng.below(choices.size)] }

pub fn draw_cents(edit rng: random.Rng, hundreds: Int) -> Int {
  100 * rng.below(hundreds + 1) + pick(edit rng, [0, 0, 0, 0, 0, 0, 1, 99])
}

fn draw_skus(edit rng: random.Rng, most: Int) -> List<Name> {
  List.filled_by(1 + rng.below(most), _ => pick(edit rng, catalog))
}

pub fn draw_goods(edit rng: random.Rng) -> List<Name> { draw_skus(edit rng, 12) }

pub fn draw_show(edit rng: random.Rng) -> Show {
  var show = Show { products: Map(), promotions: [] }
  for sku in catalog {
    show.products[sku] = Product {
      category: pick(edit rng, categories),
      price: draw_cents(edit rng, 4),
    }
  }

  var names: List<Name> = ["a", "ab", "b", "B", "c-10", "c-9", "d", "e", "f", "g"]
  rng.shuffle(edit names)
  for name in names[..rng.below(names.size + 1)] {
    show.promotions.push(
      (
        name,
        match rng.below(4) {
          0 => :threshold(draw_cents(edit rng, 10), draw_cents(edit rng, 3))
          1 => :gift(draw_cents(edit rng, 10), pick(edit rng, catalog))
          else => :bundle(draw_cents(edit rng, 4), draw_skus(edit rng, 3))
        },
      )
    )
  }

  show
}

pub fn draw_terms(edit rng: random.Rng) -> Terms {
  percent = pick(edit rng, [1, 10, 15, 50, 50, 99, 100])
  benefit: Benefit = match rng.below(4) {
    0 => :percent_off(percent, none)
    1 => :percent_off(percent, draw_cents(edit rng, 3))
    else => :amount_off(draw_cents(edit rng, 3))
  }

  var terms = Terms { benefit, is_solo: rng.below(8) == 0 }
  if rng.below(2) == 0 { terms.category = pick(edit rng, categories) }
  if rng.below(3) == 0 { terms.min_spend = draw_cents(edit rng, 10) }
  if rng.below(3) == 0 { terms.group = pick(edit rng, categories) }
  terms
}

fn draw_supply(edit rng: random.Rng) -> Supply {
  places_left = rng.below(5)
  places = rng.below(places_left + 1)
  kept = Kept { places, uses: rng.below(places + 1) }
  Supply { is_withdrawn: rng.below(6) == 0, places_left, kept }
}

// A few of them are spent, or expire at about `now`, and some are show codes.
pub fn draw_coupons(edit rng: random.Rng, count: Size, now: Moment) -> List<Presented> {
  var codes = List.filled_by(count, i => Name("C{i + 7}"))
  rng.shuffle(edit codes)
  codes.map(code => {
    var coupon = Coupon { terms: draw_terms(edit rng), uses: 1 + rng.below(2) }
    if rng.below(8) == 0 { coupon.spent_on.push("earlier") }
    if rng.below(8) == 0 { coupon.expires = now + 1ms * (rng.below(3) - 1) }
    Presented { code, coupon, supply: if rng.below(4) == 0 { draw_supply(edit rng) } else { none } }
  })
}

// The same show, for the real code.
pub fn Show.offers(self) -> Offers {
  var offers = Offers()
  for sku, product in @products { offers.set_product(sku, product) }
  for (name, promotion) in @promotions { offers.set_promotion(name, promotion) }
  offers
}

// Which coupons may be used together, and what they take off a bill.
import ./bill { Bill, Discount, Item }
import ./coupons { Benefit, Presented, Terms }
import ./units { Amount, Name }

// A coupon that's in a cart, and is available to it.
pub data Candidate { code: Name, terms: Terms }

pub spec fn is_usable_in(candidate: Candidate, coupons: [Presented], now: Moment) -> Bool {
  any it in coupons {
    it.code == candidate.code and it.coupon.terms == candidate.terms and it.is_usable(now)
  }
}

pub fn candidates(coupons: [Presented], now: Moment) -> List<Candidate> {
  claim result == coupons
    .filter(it => it.is_usable(now))
    .map(it => Candidate { code: it.code, terms: it.coupon.terms })
  claim every candidate in result { is_usable_in(candidate, coupons, now) }

  coupons
    .filter(it => it.lapse(now) is none)
    .map(it => Candidate { code: it.code, terms: it.coupon.terms })
}

spec fn covers(terms: Terms, item: Item) -> Bool {
  if terms.category is some(category) { item.category == category }
}

// Says of each item whether the coupon covers it.
pub fn covered_by(terms: Terms, bill: Bill) -> List<Bool> {
  claim result.size == bill.items.size
  claim every i in 0..bill.items.size {
    result[i] == (terms.category is none or terms.category == bill.items[i].category)
  }

  bill.items.map(item => terms.category is none or terms.category == item.category)
}

// What counts toward a coupon's minimum spend.
spec fn cost_of_goods(terms: Terms, bill: Bill) -> Int {
  range_list(0, bill.items.size)
    .sum(i => if covers(terms, bill.items[i]) { bill.after_bundles(i) } else { 0 })
}

// What a coupon's goods lack of its minimum spend, after bundles and before any other discount.
pub fn shortfall(terms: Terms, bill: Bill) -> Size {
  claim result == max(terms.min_spend - cost_of_goods(terms, bill), 0)

  var spend = 0
  for at, is_covered in covered_by(terms, bill) {
    if is_covered { spend += bill.after_bundles(at) }
  }

  max(terms.min_spend - spend, 0)
}

fn can_combine(a: Terms, b: Terms) -> Bool {
  not a.is_solo and not b.is_solo and (a.group is none or a.group != b.group)
}

// Each coupon's goods meet its minimum spend, a solo coupon is alone, and no two share a group.
pub spec fn keeps_terms(combination: [Candidate], bill: Bill) -> Bool {
  every i in 0..combination.size {
    terms = combination[i].terms
    cost_of_goods(terms, bill) >= terms.min_spend
      and (if terms.is_solo { combination.size == 1 })
      and every j in 0..combination.size {
        if i != j and terms.group is not none { combination[j].terms.group != terms.group }
      }
  }
}

pub proof fn fewer_keep_terms(combination: [Candidate], at: Int, bill: Bill) {
  require 0 <= at < combination.size and keeps_terms(combination, bill)
  claim keeps_terms(combination.without(at), bill)
}

pub fn is_permitted(combination: [Candidate], bill: Bill) -> Bool {
  claim result == keeps_terms(combination, bill)

  combination.all(coupon => shortfall(coupon.terms, bill) == 0) and every j in 0..combination.size {
    every i in 0..j { can_combine(combination[i].terms, combination[j].terms) }
  }
}

// A coupon's stage, whether it's for the whole cart, its cap from the largest down, and its size.
spec fn rank(terms: Terms) -> (Int, Int, Int, Int) {
  scope = if terms.category is not none { 1 } else { 2 }
  match terms.benefit {
    :percent_off(percent, none) => (1, scope, 0, percent)
    :percent_off(percent, some(cap)) => (2, scope, -cap, percent)
    :amount_off(cents) => (3, scope, 0, cents)
  }
}

// The order in which coupons apply, whatever order they were added in. Percentages go first, where
// they're worth more, and a category's coupon goes before the whole cart's has lowered its goods.
pub fn in_stacking_order(coupons: [Candidate]) -> List<Candidate> {
  claim is_permutation(result, coupons)
  claim every j in 0..result.size {
    every i in 0..j {
      (rank(result[i].terms), result[i].code) <= (rank(result[j].terms), result[j].code)
    }
  }

  // The code has to come last. It then only orders coupons with the same benefit, on the same goods
  // or on separate ones, so it can't change the total.
  coupons.sorted_by(coupon => {
    (is_amount, cap, size): (Bool, Amount?, Int) = match coupon.terms.benefit {
      :percent_off(percent, cap) => (false, cap, percent)
      :amount_off(cents) => (true, none, cents)
    }

    (
      is_amount,
      cap is not none,
      coupon.terms.category is none,
      -(cap else 0),
      size,
      coupon.code[..],
    )
  })
}

// An amount takes off as much as the goods cost at most. A percentage is rounded down, and capped.
spec fn is_worth(benefit: Benefit, cost: Int, cents: Int) -> Bool {
  match benefit {
    :amount_off(amount) => cents == if amount <= cost { amount } else { cost }
    :percent_off(percent, some(cap)) if 100 * cap <= percent * cost => cents == cap
    :percent_off(percent, _) => 100 * cents <= percent * cost < 100 * (cents + 1)
  }
}

fn cents_off(benefit: Benefit, cost: Size) -> Size {
  claim is_worth(benefit, cost, result)

  // The shop never pays anyone to take its goods.
  claim result <= cost

  match benefit {
    :amount_off(cents) => min(cents, cost)
    :percent_off(percent, cap) => min(cost * percent / 100, cap else cost)
  }
}

// What the coupon's goods still cost when discount `n` was taken off. The goods are the bill's
// first `count` items, which leaves out a gift.
spec fn cost_before(terms: Terms, bill: Bill, count: Int, n: Int) -> Int {
  require 0 <= count <= bill.items.size

  range_list(0, count)
    .sum(i => if covers(terms, bill.items[i]) { bill.items[i].cost_before(n) } else { 0 })
}

// Whether discount `n` is this coupon, is what its terms give, and went to its own goods alone.
pub spec fn is_taken_off(coupon: Candidate, bill: Bill, count: Int, n: Int) -> Bool {
  opaque
  0 <= n < bill.discounts.size
    and 0 <= count <= bill.items.size
    and bill.discounts[n].source is :coupon
    and bill.discounts[n].name == coupon.code
    and is_worth(
      coupon.terms.benefit,
      cost_before(coupon.terms, bill, count, n),
      bill.discounts[n].cents,
    )
    and every i in 0..bill.items.size {
      (i < count and covers(coupon.terms, bill.items[i])) or bill.items[i].share_of(n) == 0
    }
}

pub proof fn stays_taken_off(coupon: Candidate, earlier: Bill, later: Bill, count: Int, n: Int) {
  require is_taken_off(coupon, earlier, count, n) and later.extends(earlier)
  claim is_taken_off(coupon, later, count, n)

  prove cost_before(coupon.terms, later, count, n) == cost_before(coupon.terms, earlier, count, n)
}

fn use_coupon(edit bill: Bill, coupon: Candidate) {
  claim is_taken_off(coupon, bill, bill.items.size, old bill.discounts.size)
  claim bill.extends(old bill) and bill.items.size == old bill.items.size
  claim bill.discounts.size == old bill.discounts.size + 1 and bill.total <= old bill.total
  claim bill.coupon_codes() == (old bill).coupon_codes() + [coupon.code]

  covered = covered_by(coupon.terms, bill)
  cost = bill.cost_of(covered)
  cents = cents_off(coupon.terms.benefit, cost)
  bill.deduct(Discount { source: :coupon, name: coupon.code, cents }, covered)
  prove cost_before(coupon.terms, bill, bill.items.size, old bill.discounts.size) == cost
}

// Applies each coupon in turn, to what its goods still cost.
pub fn with_coupons(before: Bill, combination: [Candidate]) -> Bill {
  // A coupon never makes a cart dearer.
  claim result.total <= before.total

  claim result.coupon_codes() == before.coupon_codes() + combination.map(coupon => coupon.code)

  // Each one takes off what its terms say, and nothing else is added or changed.
  spec count = before.items.size
  spec first = before.discounts.size
  claim every i in 0..combination.size { is_taken_off(combination[i], result, count, first + i) }
  claim result.extends(before) and result.items.size == count
  claim result.discounts.size == first + combination.size and result.gift_spend == before.gift_spend

  var bill = before
  for at, coupon in combination {
    invariant bill.discounts.size == first + at

    // A later coupon adds shares of its own, and leaves those of the earlier ones as they were.
    invariant every i in 0..at { is_taken_off(combination[i], bill, count, first + i) }

    spec earlier = bill
    use_coupon(edit bill, coupon)
    prove every i in 0..at { is_taken_off(combination[i], bill, count, first + i) } by {
      stays_taken_off(combination[i], earlier, bill, count, first + i)
    }
  }

  bill
}

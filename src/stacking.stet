// Which coupons may be used together, and what they take off a bill.
import ./bill { Bill, Discount, Item }
import ./coupons { Benefit, Presented, Terms }
import ./units { Name }

// A coupon that's in a cart, and hasn't expired or been used up.
pub data Candidate { code: Name, terms: Terms }

pub spec fn is_usable_in(candidate: Candidate, coupons: [Presented], now: Moment) -> Bool {
  any it in coupons {
    it.code == candidate.code and it.coupon.terms == candidate.terms and it.coupon.is_usable(now)
  }
}

pub fn candidates(coupons: [Presented], now: Moment) -> List<Candidate> {
  claim result == coupons
    .filter(it => it.coupon.is_usable(now))
    .map(it => Candidate { code: it.code, terms: it.coupon.terms })
  claim every candidate in result { is_usable_in(candidate, coupons, now) }

  coupons
    .filter(it => it.coupon.lapse(now) is none)
    .map(it => Candidate { code: it.code, terms: it.coupon.terms })
}

spec fn covers(terms: Terms, item: Item) -> Bool {
  if terms.category is some(category) { item.category == category }
}

// Says of each item whether the coupon covers it.
pub fn covered_by(terms: Terms, bill: Bill) -> List<Bool> {
  claim result.size == bill.items.size
  claim every i in 0..bill.items.size {
    result[i] == (terms.category is none or terms.category == bill.items[i].category)
  }

  bill.items.map(item => terms.category is none or terms.category == item.category)
}

spec fn cost_of_goods(terms: Terms, bill: Bill) -> Int {
  bill.items.sum(item => if covers(terms, item) { item.paid } else { 0 })
}

// What a coupon's goods lack of its minimum spend. The bill is the one before any coupon.
pub fn shortfall(terms: Terms, bill: Bill) -> Size {
  claim result == max(terms.min_spend - cost_of_goods(terms, bill), 0)

  max(terms.min_spend - bill.cost_of(covered_by(terms, bill)), 0)
}

fn can_combine(a: Terms, b: Terms) -> Bool {
  not a.is_solo and not b.is_solo and (a.group is none or a.group != b.group)
}

// Each coupon's goods meet its minimum spend, a solo coupon is alone, and no two share a group.
pub spec fn keeps_terms(combination: [Candidate], bill: Bill) -> Bool {
  every i in 0..combination.size {
    terms = combination[i].terms
    cost_of_goods(terms, bill) >= terms.min_spend
      and (if terms.is_solo { combination.size == 1 })
      and every j in 0..combination.size {
        if i != j and terms.group is not none { combination[j].terms.group != terms.group }
      }
  }
}

pub proof fn fewer_keep_terms(combination: [Candidate], at: Int, bill: Bill) {
  require 0 <= at < combination.size and keeps_terms(combination, bill)
  claim keeps_terms(combination.without(at), bill)
}

pub fn is_permitted(combination: [Candidate], bill: Bill) -> Bool {
  claim result == keeps_terms(combination, bill)

  combination.all(coupon => shortfall(coupon.terms, bill) == 0) and every j in 0..combination.size {
    every i in 0..j { can_combine(combination[i].terms, combination[j].terms) }
  }
}

// The order in which coupons apply, whatever order they were added in. Percentages go first, where
// they're worth more, and a category's coupon goes before the whole cart's has lowered its goods.
pub fn in_stacking_order(coupons: [Candidate]) -> List<Candidate> {
  claim is_permutation(result, coupons)

  coupons.sorted_by(coupon => {
    (coupon.terms.benefit is :amount_off(_), coupon.terms.category is none, coupon.code[..])
  })
}

fn cents_off(benefit: Benefit, cost: Size) -> Size {
  // The shop never pays anyone to take its goods.
  claim result <= cost

  match benefit {
    :amount_off(cents) => min(cents, cost)
    :percent_off(percent, cap) => min(cost * percent / 100, cap else cost)
  }
}

// Applies each coupon in turn, to what its goods still cost.
pub fn with_coupons(before: Bill, combination: [Candidate]) -> Bill {
  // A coupon never makes a cart dearer.
  claim result.total <= before.total

  claim result.coupon_codes() == before.coupon_codes() + combination.map(coupon => coupon.code)

  var bill = before
  for at, coupon in combination {
    invariant bill.coupon_codes() == before.coupon_codes() + combination[..at].map(it => it.code)

    covered = covered_by(coupon.terms, bill)
    cents = cents_off(coupon.terms.benefit, bill.cost_of(covered))
    bill.deduct(Discount { source: :coupon, name: coupon.code, cents }, covered)
  }

  bill
}

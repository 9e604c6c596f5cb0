// Finds the cheapest combination of a cart's coupons, by pricing every one that's permitted.
import ./bill { Bill }
import ./stacking { Candidate, is_permitted, with_coupons }
import ./units { Name }

pub data Outcome { combination: List<Candidate>, total: Size }

// Whether `picked` is `coupons` with any of them left out, including none or all.
pub spec fn is_combination(picked: [Candidate], coupons: [Candidate]) -> Bool {
  claim if result {
    every coupon in picked { coupons.has(coupon) }
  }

  last_picked = picked.last() else return true
  last = coupons.last() else return false
  earlier = coupons[..coupons.size - 1]
  is_combination(picked, earlier)
    or (last_picked == last and is_combination(picked[..picked.size - 1], earlier))
}

pub proof fn fewer_are_a_combination(picked: [Candidate], at: Int, coupons: [Candidate]) {
  require 0 <= at < picked.size and is_combination(picked, coupons)
  claim is_combination(picked.without(at), coupons)

  earlier = coupons[..coupons.size - 1]
  if is_combination(picked, earlier) {
    fewer_are_a_combination(picked, at, earlier)
  } else if at < picked.size - 1 {
    fewer_are_a_combination(picked[..picked.size - 1], at, earlier)
  }
}

pub proof fn none_is_repeated(picked: [Candidate], coupons: [Candidate], code: Name) {
  require is_combination(picked, coupons)
  claim picked.count(it => it.code == code) <= coupons.count(it => it.code == code)

  if picked.is_empty() { return }
  earlier = coupons[..coupons.size - 1]
  if is_combination(picked, earlier) {
    none_is_repeated(picked, earlier, code)
  } else {
    none_is_repeated(picked[..picked.size - 1], earlier, code)
  }
}

fn combinations(coupons: [Candidate]) -> List<List<Candidate>> {
  claim every picked: List<Candidate> { result.has(picked) == is_combination(picked, coupons) }

  var all: List<List<Candidate>> = [[]]
  for coupon in coupons { all = all + all.map(combination => combination + [coupon]) }

  all
}

// Prices each permitted combination. The coupons are in the order in which they apply.
pub fn compare(bill: Bill, coupons: [Candidate]) -> List<Outcome> {
  claim every outcome in result {
    is_combination(outcome.combination, coupons)
      and is_permitted(outcome.combination, bill)
      and outcome.total == with_coupons(bill, outcome.combination).total
  }

  claim every picked: List<Candidate> {
    if is_combination(picked, coupons) and is_permitted(picked, bill) {
      any outcome in result { outcome.combination == picked }
    }
  }

  combinations(coupons)
    .filter(combination => is_permitted(combination, bill))
    .map(combination => Outcome { combination, total: with_coupons(bill, combination).total })
}

// At an equal price it takes fewer coupons, so that none is spent for nothing.
pub fn cheapest(outcomes: [Outcome]) -> Outcome? {
  claim (result is none) == outcomes.is_empty()
  claim if result is some(best) {
    outcomes.has(best) and every other in outcomes {
      (best.total, best.combination.size) <= (other.total, other.combination.size)
    }
  }

  outcomes.min_by(outcome => (outcome.total, outcome.combination.size))
}

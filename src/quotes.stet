// Prices a cart from start to finish, and explains the coupons that it leaves out.
import ./bill { Bill }
import ./choosing { Outcome, is_combination }
import ./coupons { Lapse, Presented }
import ./offers { Offers }
import ./promotions
import ./stacking { Candidate, candidates, in_stacking_order, is_permitted, with_coupons }
import ./units { Name }

pub type SkipReason =
  | no_goods          // The cart has nothing in its category.
  | short(Size)       // Its goods are this far below its minimum spend.
  | outdone(Outcome)  // This is the cheapest combination that has it, and is no better.

pub data Skipped { code: Name, reason: SkipReason }

// `compared` counts the permitted combinations, including the one with no coupons.
pub data Quote {
  bill: Bill,
  used: List<Candidate>,
  lapsed: List<(Name, Lapse)>,
  skipped: List<Skipped>,
  compared: Size,
}

pub fn quote(offers: Offers, goods: [Name], coupons: [Presented], now: Moment) -> Quote {
  spec before = promotions.apply(offers, goods).bill
  spec in_order = in_stacking_order(candidates(coupons, now))

  // The bill has the cart's goods at these offers' prices, and at most a gift besides.
  claim promotions.lists_goods(result.bill, offers, goods)
    and result.bill.items.size <= goods.size + 1

  // Nothing but the cart's own goods is paid for, so nothing else can refund money.
  claim every i in goods.size..result.bill.items.size { result.bill.items[i].paid == 0 }

  // A gift is recorded with the spend that these offers ask for it, and nothing else has a spend.
  spec earned = promotions.apply(offers, goods).gift
  claim result.bill.gift_spend == earned?.spend
  claim if earned is not none { result.bill.items.last()?.sku == earned?.sku }
  claim (result.bill.gift_spend is none) == (result.bill.items.size == goods.size)

  // The quote is the price of a permitted combination of the cart's usable coupons.
  claim is_combination(result.used, in_order)
  claim is_permitted(result.used, before)
  claim result.bill.total == with_coupons(before, result.used).total

  // **Cheapest.** No permitted combination is cheaper, or as cheap with fewer coupons.
  claim every other: List<Candidate> {
    if is_combination(other, in_order) and is_permitted(other, before) {
      (result.bill.total, result.used.size) <= (with_coupons(before, other).total, other.size)
    }
  }

  // The coupons on the bill, which a commit spends, are the winning ones.
  claim result.bill.coupon_codes() == result.used.map(coupon => coupon.code)

  // A coupon that's in the cart once is on the bill once at most, however many uses it has.
  claim every code: Name {
    result.bill.coupon_codes().count_of(code) <= coupons.map(it => it.code).count_of(code)
  } by {
    choosing.none_is_repeated(result.used, in_order, code)
    prove result.bill.coupon_codes().count_of(code) == result.used.count(it => it.code == code)
    prove in_order.count(it => it.code == code)
      == candidates(coupons, now).count(it => it.code == code)
    prove candidates(coupons, now).count(it => it.code == code)
      <= coupons.count(it => it.code == code)
  }

  // Each takes off what its terms say of what its goods still cost, and only from those goods.
  claim every i in 0..result.used.size {
    stacking.is_taken_off(result.used[i], result.bill, goods.size, before.discounts.size + i)
  } by {
    stacking.stays_taken_off(
      result.used[i],
      with_coupons(before, result.used),
      result.bill,
      goods.size,
      before.discounts.size + i,
    )
  }

  // None is spent for nothing: the cart would cost more without any one of them.
  claim every at in 0..result.used.size {
    result.bill.total < with_coupons(before, result.used.without(at)).total
  } by {
    choosing.fewer_are_a_combination(result.used, at, in_order)
    stacking.fewer_keep_terms(result.used, at, before)
  }

  // A coupon that isn't available is never used, and none is used on other terms than its own.
  claim every used in result.used { stacking.is_usable_in(used, coupons, now) } by {
    prove in_order.has(used)
  }

  // Adding coupons never makes a cart dearer.
  claim result.bill.total <= before.total

  promoted = promotions.apply(offers, goods)
  usable = candidates(coupons, now)
  outcomes = choosing.compare(promoted.bill, in_stacking_order(usable))
  best = choosing.cheapest(outcomes) else panic("using no coupons is always permitted")
  var bill = with_coupons(promoted.bill, best.combination)
  if promoted.gift is some(gift) { bill.add_gift(gift) }

  lapsed = coupons.filter_map(it => (it.code, try it.lapse(now)))
  skipped = usable
    .filter(coupon => not best.combination.has(coupon))
    .map(coupon => Skipped { code: coupon.code, reason: explain(coupon, promoted.bill, outcomes) })
  Quote { bill, used: best.combination, lapsed, skipped, compared: outcomes.size }
}

fn explain(coupon: Candidate, before: Bill, outcomes: [Outcome]) -> SkipReason {
  if not stacking.covered_by(coupon.terms, before).has(true) { return :no_goods }
  with_it = outcomes.filter(outcome => outcome.combination.has(coupon))
  best = choosing.cheapest(with_it) else return :short(stacking.shortfall(coupon.terms, before))
  :outdone(best)
}

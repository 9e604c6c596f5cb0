// A shopper's coupon, and its terms.
import ./units { Amount, Name }

pub type Percent = Int where 1 <= it <= 100
pub type Uses = Int where 1 <= it <= 1_000

pub type Benefit = percent_off(percent: Percent, cap: Amount?) | amount_off(Amount)

pub data Terms {
  benefit: Benefit,
  category: Name? = none,  // It covers only these goods, or else all of them.
  min_spend: Amount = 0,   // What those goods have to cost before any coupon.
  group: Name? = none,     // Two coupons of one group can't be combined.
  is_solo: Bool = false,   // It can't be combined with any other coupon.
}

pub data Coupon { terms: Terms, uses: Uses = 1, expires: Moment? = none }

// Why a coupon can't be used any more.
pub type Lapse = expired

pub fn Coupon.lapse(self, now: Moment) -> Lapse? {
  if @expires is some(end) and now >= end { :expired } else { none }
}

// A shopper's coupon, a show code, and their terms.
import ./units { Amount, Name }

pub type Percent = Int where 1 <= it <= 100
pub type Uses = Int where 1 <= it <= 1_000
pub type Limit = Int where 1 <= it <= 1_000_000

pub type Benefit = percent_off(percent: Percent, cap: Amount?) | amount_off(Amount)

pub data Terms {
  benefit: Benefit,
  category: Name? = none,  // It covers only these goods, or else all of them.
  min_spend: Amount = 0,   // What those goods have to cost after bundles.
  group: Name? = none,     // Two coupons of one group can't be combined.
  is_solo: Bool = false,   // It can't be combined with any other coupon.
}

// `spent_on` has the ids of the shopper's orders that used it.
pub data Coupon { terms: Terms, uses: Uses = 1, expires: Moment? = none, spent_on: List<Name> = [] }
  where spent_on.size <= uses

// A code that any shopper may use. It has `limit` places, and each order takes one.
pub data ShowCode {
  terms: Terms,
  uses: Uses = 1,  // for each shopper
  expires: Moment? = none,
  limit: Limit,
  ordered: Size = 0,
  is_withdrawn: Bool = false,
} where ordered <= limit

// A coupon that's in a cart, as it was stored when the cart was quoted.
pub data Presented { code: Name, coupon: Coupon }

pub fn Coupon.uses_left(self) -> Size { @uses - @spent_on.size }

// Why a coupon can't be used any more.
pub type Lapse = spent | withdrawn | expired | sold_out

pub spec fn Coupon.is_usable(self, now: Moment) -> Bool {
  @spent_on.size < @uses and if @expires is some(end) { now < end }
}

pub fn Coupon.lapse(self, now: Moment) -> Lapse? {
  claim (result is none) == @is_usable(now)
  claim (result == :spent) == (@spent_on.size == @uses)

  if @uses_left() == 0 { return :spent }
  if @expires is some(end) and now >= end { :expired } else { none }
}

pub fn ShowCode.lapse(self, now: Moment) -> Lapse? {
  if @is_withdrawn { return :withdrawn }
  if @expires is some(end) and now >= end { return :expired }
  if @ordered == @limit { :sold_out } else { none }
}

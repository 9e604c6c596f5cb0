// A shopper's coupon, a show code, and their terms.
import ./units { Amount, Name }

pub type Percent = Int where 1 <= it <= 100
pub type Uses = Int where 1 <= it <= 1_000
pub type Limit = Int where 1 <= it <= 1_000_000

pub type Benefit = percent_off(percent: Percent, cap: Amount?) | amount_off(Amount)

pub data Terms {
  benefit: Benefit,
  category: Name? = none,  // It covers only these goods, or else all of them.
  min_spend: Amount = 0,   // What those goods have to cost after bundles.
  group: Name? = none,     // Two coupons of one group can't be combined.
  is_solo: Bool = false,   // It can't be combined with any other coupon.
}

// `spent_on` has the ids of the shopper's orders that used it.
pub data Coupon { terms: Terms, uses: Uses = 1, expires: Moment? = none, spent_on: List<Name> = [] }
  where spent_on.size <= uses

// A code that any shopper may use. It has `limit` places, and each order takes one.
pub data ShowCode {
  terms: Terms,
  uses: Uses = 1,  // for each shopper
  expires: Moment? = none,
  limit: Limit,
  ordered: Size = 0,
  is_withdrawn: Bool = false,
} where ordered <= limit

// How many of a show code's places purchases keep, and how many of those are one shopper's.
pub data Kept { places: Size = 0, uses: Size = 0 }

// What orders have left of a show code, and what other purchases keep of that.
pub data Supply { is_withdrawn: Bool, places_left: Size, kept: Kept }

// A coupon that's in a cart, as it was stored when the cart was quoted. Only a show code has a
// supply.
pub data Presented { code: Name, coupon: Coupon, supply: Supply? = none }

pub fn Coupon.uses_left(self) -> Size { @uses - @spent_on.size }

// What each shopper has of the code until their first order with it.
pub fn ShowCode.coupon(self) -> Coupon { Coupon { terms: @terms, uses: @uses, expires: @expires } }

pub fn ShowCode.supply(self, kept: Kept) -> Supply {
  Supply { is_withdrawn: @is_withdrawn, places_left: @limit - @ordered, kept }
}

// Whether other purchases leave a place, and one of the uses that this shopper has left.
pub fn Supply.has_room_for(self, coupon: Coupon) -> Bool {
  @kept.places < @places_left and @kept.uses < coupon.uses_left()
}

// Why a coupon can't be used. If several are true, the first is given.
pub type Lapse = spent | withdrawn | expired | sold_out | held

spec fn Presented.has_lapse(self, lapse: Lapse, now: Moment) -> Bool {
  match lapse {
    :spent => @coupon.spent_on.size == @coupon.uses
    :withdrawn => @supply is some(supply) and supply.is_withdrawn
    :expired => @coupon.expires is some(end) and end <= now
    :sold_out => @supply is some(supply) and supply.places_left == 0
    :held => @supply is some(supply)
      and (supply.kept.places >= supply.places_left
        or @coupon.spent_on.size + supply.kept.uses >= @coupon.uses)
  }
}

pub spec fn Presented.is_usable(self, now: Moment) -> Bool {
  @coupon.spent_on.size < @coupon.uses
    and (if @coupon.expires is some(end) { now < end })
    and if @supply is some(supply) {
      not supply.is_withdrawn
        and supply.kept.places < supply.places_left
        and @coupon.spent_on.size + supply.kept.uses < @coupon.uses
    }
}

pub fn Presented.lapse(self, now: Moment) -> Lapse? {
  claim (result is none) == @is_usable(now)
  claim every lapse: Lapse {
    if @has_lapse(lapse, now) { result is some(given) and Int(given) <= Int(lapse) }
  }

  claim if result is some(given) { @has_lapse(given, now) }

  if @coupon.uses_left() == 0 { return :spent }
  if @supply?.is_withdrawn == true { return :withdrawn }
  if @coupon.expires is some(end) and now >= end { return :expired }
  supply = @supply else return none
  if supply.places_left == 0 { return :sold_out }
  if supply.has_room_for(@coupon) { none } else { :held }
}

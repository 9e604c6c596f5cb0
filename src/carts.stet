// A shopper's cart, which is priced at the offers that it pinned when it was begun.
import ./coupons { Presented }
import ./offers { Offers }
import ./orders { Order }
import ./promotions
import ./purchases { Purchase }
import ./quotes { Quote }
import ./rejection { reject }
import ./units { Name }

pub const max_items = 500
pub const max_coupons = 8  // Each one more doubles the time that a quote takes.
pub const pin_time = 10m
pub const hold_time = 60s

pub type Quantity = Int where 1 <= it <= max_items

// What a quote depends on besides the cart: its coupons as they were stored, and the time.
pub data Basis { coupons: List<Presented>, now: Moment }

data HeldQuote { quote: Quote, until: MonotonicTime, basis: ProofOnly<Basis> }

pub type Cart {
  pub readonly purchase: Purchase,
  pub readonly offers: Frozen<Offers>,
  pinned_until: MonotonicTime,
  pub readonly goods: List<Name> = [],  // a SKU for each unit
  pub readonly codes: List<Name> = [],
  held: HeldQuote? = none,
}
  claim every code in @codes { @codes.count_of(code) == 1 }

  // The held quote is for the cart as it is now, so any change to the cart has to drop it.
  claim if @held is some(held) { is_quote_of(held.quote, @offers, @goods, @codes, held.basis) }

  // The pin never moves, and nor does whose order it is.
  claim every method {
    identical(@offers, old @offers)
      and @pinned_until == old @pinned_until
      and @purchase == old @purchase
  }

pub spec fn is_quote_of(
  quote: Quote,
  offers: Offers,
  goods: [Name],
  codes: [Name],
  basis: Basis,
) -> Bool {
  basis.coupons.map(it => it.code) == codes
    and quotes.quote(offers, goods, basis.coupons, basis.now) returns _
    and quotes.quote(offers, goods, basis.coupons, basis.now) == quote
}

pub fn Cart.new(purchase: Purchase, offers: Frozen<Offers>, now: MonotonicTime) -> Cart {
  claim identical(result.offers, offers) and result.held is none

  Cart { purchase, offers, pinned_until: now + pin_time }
}

pub fn Cart.add(edit self, sku: Name, quantity: Quantity) {
  if not @offers.products.has(sku) { reject(:missing, sku) }
  if @goods.size + quantity > max_items { reject(:too_many) }
  @goods.grow_by(quantity, sku)
  @held = none
}

pub fn Cart.remove(edit self, sku: Name) {
  if not @goods.has(sku) { reject(:missing, sku) }
  @goods.retain(other => other != sku)
  @held = none
}

pub fn Cart.apply(edit self, code: Name) {
  if @codes.has(code) { reject(:exists, code) }
  if @codes.size >= max_coupons { reject(:too_many) }
  @codes.push(code)
  @held = none
}

pub fn Cart.unapply(edit self, code: Name) {
  @codes.remove(@codes.find(code) else reject(:missing, code))
  @held = none
}

// A quote counts until the cart changes, even if its hold has run out.
pub fn Cart.has_quote(self) -> Bool { @held is not none }

// When its pin and its hold have both run out.
pub fn Cart.end(self) -> MonotonicTime {
  claim result >= @pinned_until and if @held is some(held) { result >= held.until }
  claim result == @pinned_until or result == @held?.until

  max(@pinned_until, @held?.until else @pinned_until)
}

pub fn Cart.check_can_quote(self, now: MonotonicTime) {
  if now >= @pinned_until { reject(:expired, "offers") }
  if @goods.is_empty() { reject(:empty) }
}

pub fn Cart.hold(edit self, take quote: Quote, basis: ProofOnly<Basis>, now: MonotonicTime) {
  proved require is_quote_of(quote, @offers, @goods, @codes, basis)
  claim @held is some(held) and held.quote == quote and held.until == now + 60s

  @held = HeldQuote { quote, until: now + hold_time, basis }
}

// Returns the order for the held quote, which has to be for the total that the shopper agreed to.
pub fn Cart.to_order(self, total: Int, now: MonotonicTime) -> Order {
  // The order is exactly what was quoted, and is only made while the quote is held.
  claim succeeds == (@held is some(held) and now < held.until and held.quote.bill.total == total)
  claim if succeeds {
    @held?.quote.bill == result.bill and result.bill.total == total
  }

  // That quote is for the cart's present goods and coupons, at the offers that it pinned.
  claim if succeeds {
    @held is some(held)
      and held.basis.coupons.map(it => it.code) == @codes
      and result.bill == quotes.quote(@offers, @goods, held.basis.coupons, held.basis.now).bill
      and result.revision == @offers.revision
  }

  // Nobody is charged for goods that they removed, or spends a coupon that they took out.
  claim if succeeds {
    promotions.lists_goods(result.bill, @offers, @goods)
      and result.bill.items.size <= @goods.size + 1
      and every code in result.bill.coupon_codes() { @codes.has(code) }
  }

  claim if succeeds {
    every code: Name { result.bill.coupon_codes().count_of(code) <= 1 }
  }

  held = @held else reject(:no_quote)
  if now >= held.until { reject(:expired, "quote") }
  if total != held.quote.bill.total { reject(:mismatch) }
  Order(@offers.revision, held.quote.bill)
}

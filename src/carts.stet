// A shopper's cart, which is priced at the offers that it pinned when it was begun.
import ./offers { Offers }
import ./orders { Order }
import ./quotes { Quote }
import ./rejection { reject }
import ./units { Name }

pub const max_items = 500
pub const max_coupons = 8  // Each one more doubles the time that a quote takes.
pub const pin_time = 10m
pub const hold_time = 60s

pub type Quantity = Int where 1 <= it <= max_items

data HeldQuote { quote: Quote, until: MonotonicTime }

// Any change to the goods or the coupons drops the quote.
pub type Cart {
  pub readonly shopper: Name,
  pub readonly order_id: Name,
  pub readonly offers: Frozen<Offers>,
  pinned_until: MonotonicTime,
  pub readonly goods: List<Name> = [],  // a SKU for each unit
  pub readonly codes: List<Name> = [],
  held: HeldQuote? = none,
}

pub fn Cart.new(shopper: Name, order_id: Name, offers: Frozen<Offers>, now: MonotonicTime) -> Cart {
  Cart { shopper, order_id, offers, pinned_until: now + pin_time }
}

pub fn Cart.add(edit self, sku: Name, quantity: Quantity) {
  if not @offers.products.has(sku) { reject(:missing, sku) }
  if @goods.size + quantity > max_items { reject(:too_many) }
  @goods.grow_by(quantity, sku)
  @held = none
}

pub fn Cart.remove(edit self, sku: Name) {
  if not @goods.has(sku) { reject(:missing, sku) }
  @goods.retain(other => other != sku)
  @held = none
}

pub fn Cart.apply(edit self, code: Name) {
  if @codes.has(code) { reject(:exists, code) }
  if @codes.size >= max_coupons { reject(:too_many) }
  @codes.push(code)
  @held = none
}

pub fn Cart.unapply(edit self, code: Name) {
  @codes.remove(@codes.find(code) else reject(:missing, code))
  @held = none
}

pub fn Cart.check_can_quote(self, now: MonotonicTime) {
  if now >= @pinned_until { reject(:expired, "offers") }
  if @goods.is_empty() { reject(:empty) }
}

pub fn Cart.hold(edit self, take quote: Quote, now: MonotonicTime) {
  @held = HeldQuote { quote, until: now + hold_time }
}

// Returns the order for the held quote, which has to be for the total that the shopper agreed to.
pub fn Cart.to_order(self, total: Int, now: MonotonicTime) -> Order {
  // The order is exactly what was quoted, and is only made while the quote is held.
  claim succeeds == (@held is some(held) and now < held.until and held.quote.bill.total == total)
  claim if succeeds {
    @held?.quote.bill == result.bill and result.bill.total == total
  }

  held = @held else reject(:no_quote)
  if now >= held.until { reject(:expired, "quote") }
  if total != held.quote.bill.total { reject(:mismatch) }
  Order(@offers.revision, held.quote.bill)
}

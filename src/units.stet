// Names and amounts. Each one's range is part of its type, so it's checked once, where it's read
// from a request or from the disk.

pub const max_amount = 10_000_000_000

// A price, a discount or a minimum spend that the host sets, in the currency's smallest unit.
pub type Amount = Int where 0 <= it <= max_amount

// Names a shopper, an order, a product, a coupon or anything else. Its case matters.
pub type Name = Text where is_name(it)

fn is_name(text: Str) -> Bool {
  1 <= text.size <= 64
    and text.bytes.all(c => c is 'a'..='z' | 'A'..='Z' | '0'..='9' | '-' | '_' | '.')
}

// The items in a cart, the discounts on them, and each item's share of each discount.
import server/store
import ./offers { Product }
import ./spread { spread }
import ./units { Amount, Name }

pub type Source = bundle | threshold | coupon | gift

// The name is a promotion's name or a coupon's code.
pub data Discount { source: Source, name: Name, cents: Size }

// `discount` is a position in the bill's discounts.
pub data Share { discount: Size, cents: Amount }

// One unit of a product.
pub type Item {
  pub readonly sku: Name,
  pub readonly category: Name,
  pub readonly price: Amount,
  pub readonly paid: Amount,
  pub readonly shares: List<Share> = [],
}
  // What's paid for an item is its price, less its shares of the discounts.
  claim @paid == @price - @shares.sum(share => share.cents)

pub Item is store.Row

pub type Bill {
  pub readonly items: List<Item> = [],
  pub readonly discounts: List<Discount> = [],
  pub readonly total: Size = 0,
}
  // The total is the list prices less the discounts, and the items add up to exactly that.
  claim @total == @items.sum(item => item.price) - @discounts.sum(discount => discount.cents)
  claim @total == @items.sum(item => item.paid)

pub Bill is store.Row

pub fn Bill.new() -> Bill { Bill {} }

pub fn Bill.add_item(edit self, sku: Name, product: Product) {
  claim @total == old @total + product.price

  @items.push(Item { sku, category: product.category, price: product.price, paid: product.price })
  @total += product.price
}

// `covered` says of each item whether a discount covers it. Those that aren't covered count as 0.
fn covered_costs(items: [Item], covered: [Bool]) -> List<Amount> {
  require covered.size == items.size
  claim result.size == items.size
  claim every i in 0..items.size {
    result[i] == if covered[i] { items[i].paid } else { 0 }
  }

  List.filled_by(items.size, i => if covered[i] { items[i].paid } else { 0 })
}

// What the covered items cost, after the discounts so far.
pub fn Bill.cost_of(self, covered: [Bool]) -> Size { covered_costs(@items, covered).sum() }

// Takes a discount off the covered items, in proportion to what each of them still costs.
pub fn Bill.deduct(edit self, discount: Discount, covered: [Bool]) {
  require covered.size == @items.size and discount.cents <= @cost_of(covered)
  claim @total == old @total - discount.cents and @discounts == old @discounts + [discount]

  // An item that the discount doesn't cover gets none of it.
  claim @items.size == old @items.size
  claim every i in 0..@items.size { covered[i] or @items[i] == (old @items)[i] }

  // Each item's price falls by its own share.
  spec due = spread(discount.cents, covered_costs(old @items, covered))

  claim every i in 0..@items.size { @items[i].paid == (old @items)[i].paid - due[i] }

  shares = spread(discount.cents, covered_costs(@items, covered))
  for i, cents in shares {
    if cents > 0 {
      @items[i].take_off(Share { discount: @discounts.size, cents })
    }
  }

  @total -= discount.cents
  @discounts.push(discount)
}

fn Item.take_off(edit self, share: Share) {
  require share.cents <= @paid

  @paid -= share.cents
  @shares.push(share)
}

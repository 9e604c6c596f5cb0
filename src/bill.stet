// The items in a cart, the discounts on them, and each item's share of each discount.
import server/store
import ./offers { Product }
import ./spread { spread }
import ./units { Amount, Name }

pub type Source = bundle | threshold | coupon | gift

// The name is a promotion's name or a coupon's code.
pub data Discount { source: Source, name: Name, cents: Size }

// The name is the promotion's.
pub data Gift { name: Name, spend: Amount, sku: Name, product: Product }

// `discount` is a position in the bill's discounts.
pub data Share { discount: Size, cents: Amount }

// One unit of a product.
pub type Item {
  pub readonly sku: Name,
  pub readonly category: Name,
  pub readonly price: Amount,
  pub readonly paid: Amount,
  pub readonly shares: List<Share> = [],
}
  // What's paid for an item is its price, less its shares of the discounts.
  claim @paid == @price - @shares.sum(share => share.cents)

pub Item is store.Row

// The item's share of the discount at this position.
pub spec fn Item.share_of(self, discount: Int) -> Int {
  @shares.sum(share => if share.discount == discount { share.cents } else { 0 })
}

// What the item still cost when the discount at this position came to be taken off.
pub spec fn Item.cost_before(self, discount: Int) -> Int {
  @price - @shares.sum(share => if share.discount < discount { share.cents } else { 0 })
}

pub spec fn Item.is_same_product(self, other: Item) -> Bool {
  @sku == other.sku and @category == other.category and @price == other.price
}

pub type Bill {
  pub readonly items: List<Item> = [],
  pub readonly discounts: List<Discount> = [],
  pub readonly total: Size = 0,

  // If this is set, the last item is a gift for spending that much. An older order may have a gift
  // without it, which took a share of the charge and is returned like any other item.
  pub readonly gift_spend: Amount? = none,
}
  // The total is the list prices less the discounts, and the items add up to exactly that.
  claim @total == @items.sum(item => item.price) - @discounts.sum(discount => discount.cents)
  claim @total == @items.sum(item => item.paid)

  // Each share is of one of the bill's discounts, and a discount's shares add up to it.
  claim every item in @items {
    every share in item.shares { share.discount < @discounts.size }
  }
  // allow(slow-guard): a bill has at most 501 items and 210 discounts.
  claim every n in 0..@discounts.size {
    @items.sum(item => item.share_of(n)) == @discounts[n].cents
  }

  // A gift costs nothing.
  claim if @gift_spend is not none { @items.last() is some(gift) and gift.paid == 0 }

pub Bill is store.Row

pub fn Bill.new() -> Bill { Bill {} }

// The codes that committing this bill spends.
pub spec fn Bill.coupon_codes(self) -> [Name] {
  @discounts.filter(discount => discount.source is :coupon).map(discount => discount.name)
}

pub fn Bill.has_coupon(self, code: Name) -> Bool {
  @discounts.any(discount => discount.source is :coupon and discount.name == code)
}

// The item's list price, less its shares of bundles and of nothing else.
pub fn Bill.after_bundles(self, at: Size) -> Int {
  require at < @items.size

  @items[at].price - @items[at].shares.sum(share => {
    if @discounts[share.discount].source is :bundle { Int(share.cents) } else { 0 }
  })
}

// Whether this is the earlier bill with any number of items and discounts added after its own.
pub spec fn Bill.extends(self, earlier: Bill) -> Bool {
  earlier.discounts.size <= @discounts.size
    and earlier.items.size <= @items.size
    and (every n in 0..earlier.discounts.size { @discounts[n] == earlier.discounts[n] })
    and (every i in 0..earlier.items.size { @items[i].is_same_product(earlier.items[i]) })
    and every n in 0..earlier.discounts.size {
      every i in 0..@items.size {
        if i < earlier.items.size {
          @items[i].share_of(n) == earlier.items[i].share_of(n)
            and @items[i].cost_before(n) == earlier.items[i].cost_before(n)
        } else {
          @items[i].share_of(n) == 0
        }
      }
    }
}

pub fn Bill.add_item(edit self, sku: Name, product: Product) {
  require @gift_spend is none
  claim @total == old @total + product.price and @extends(old self)

  @items.push(Item { sku, category: product.category, price: product.price, paid: product.price })
  @total += product.price
}

// Adds a gift at its list price, which a discount then takes off the gift alone.
pub fn Bill.add_gift(edit self, gift: Gift) {
  // A gift changes no price, and spends no coupon.
  claim @total == old @total and @coupon_codes() == (old self).coupon_codes()
  claim @extends(old self) and @items.size == old @items.size + 1
  claim @items.last()?.sku == gift.sku and @gift_spend == gift.spend

  covered = List.filled(@items.size, false) + [true]
  @add_item(gift.sku, gift.product)
  @deduct(Discount { source: :gift, name: gift.name, cents: gift.product.price }, covered)
  @gift_spend = gift.spend
}

// `covered` says of each item whether a discount covers it. Those that aren't covered count as 0.
fn covered_costs(items: [Item], covered: [Bool]) -> List<Amount> {
  require covered.size == items.size
  claim result.size == items.size
  claim every i in 0..items.size {
    result[i] == if covered[i] { items[i].paid } else { 0 }
  }

  List.filled_by(items.size, i => if covered[i] { items[i].paid } else { 0 })
}

// What the covered items cost, after the discounts so far.
pub fn Bill.cost_of(self, covered: [Bool]) -> Size { covered_costs(@items, covered).sum() }

// Takes a discount off the covered items, in proportion to what each of them still costs.
// allow(slow-guard): it goes through the items anyway.
pub fn Bill.deduct(edit self, discount: Discount, covered: [Bool]) {
  require covered.size == @items.size and discount.cents <= @cost_of(covered)
  claim @total == old @total - discount.cents and @discounts == old @discounts + [discount]

  // An item that the discount doesn't cover gets none of it.
  claim @items.size == old @items.size
  claim every i in 0..@items.size { covered[i] or @items[i] == (old @items)[i] }

  // Each item's price falls by its own share.
  spec due = spread(discount.cents, covered_costs(old @items, covered))

  claim every i in 0..@items.size { @items[i].paid == (old @items)[i].paid - due[i] }

  // That share is recorded under the discount's number, and no earlier share changes.
  claim every i in 0..@items.size {
    @items[i].share_of(old @discounts.size) == due[i]
      and @items[i].cost_before(old @discounts.size) == (old @items)[i].paid
  }

  claim @extends(old self)

  // Only a bundle lowers what an item counts for toward a coupon's minimum or a gift's spend.
  claim every i in 0..@items.size {
    @after_bundles(i)
      == (old self).after_bundles(i) - if discount.source is :bundle { due[i] } else { 0 }
  }

  shares = spread(discount.cents, covered_costs(@items, covered))
  record_shares(edit @items, @discounts.size, shares)

  @total -= discount.cents
  @discounts.push(discount)
}

// Whether this is the earlier item, with `cents` taken off by the discount at this position.
spec fn Item.has_taken(self, earlier: Item, discount: Size, cents: Amount) -> Bool {
  @is_same_product(earlier)
    and @shares
      == if cents > 0 { earlier.shares + [Share { discount, cents }] } else { earlier.shares }
}

fn record_shares(edit items: List<Item>, discount: Size, shares: [Amount]) {
  proved require shares.size == items.size
    and every i in 0..items.size { shares[i] <= items[i].paid }
  claim items.size == old items.size
  claim every i in 0..items.size {
    items[i].has_taken((old items)[i], discount, shares[i])
      and items[i].paid == (old items)[i].paid - shares[i]
  }

  claim items.sum(item => item.price) == (old items).sum(item => item.price)
  claim items.sum(item => item.paid) == (old items).sum(item => item.paid) - shares.sum()
  claim every n in 0..discount {
    items.sum(item => item.share_of(n)) == (old items).sum(item => item.share_of(n))
  }

  claim items.sum(item => item.share_of(discount))
    == (old items).sum(item => item.share_of(discount)) + shares.sum()

  for i, cents in shares {
    invariant every j in 0..i {
      items[j].has_taken((old items)[j], discount, shares[j])
        and items[j].paid == (old items)[j].paid - shares[j]
    }

    invariant every j in i..items.size { items[j] == (old items)[j] }

    invariant items.sum(item => item.share_of(discount))
      == (old items).sum(item => item.share_of(discount)) + shares[..i].sum()

    if cents > 0 { items[i].take_off(Share { discount, cents }) }
  }
}

fn Item.take_off(edit self, share: Share) {
  require share.cents <= @paid
  claim every n: Int {
    @share_of(n) == (old self).share_of(n) + if n == share.discount { share.cents } else { 0 }
  }

  @paid -= share.cents
  @shares.push(share)
}

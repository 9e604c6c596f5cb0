// Applies the show's own promotions to a cart's goods. None of them depends on the coupons.
import ./bill { Bill, Discount }
import ./offers { BundleContents, Offers, Product }
import ./units { Amount, Name }

pub data Gift { name: Name, spend: Amount, sku: Name, product: Product }

// The gift isn't on the bill yet, so that no coupon covers it.
pub data Promoted { bill: Bill, gift: Gift? }

data Bundle { name: Name, skus: BundleContents, saving: Size }
data Threshold { name: Name, off: Amount }

// `goods` has a SKU for each unit, and all of them have to be listed in the offers.
pub fn apply(offers: Offers, goods: [Name]) -> Promoted {
  claim result.bill.items.size == goods.size and result.bill.coupon_codes().is_empty()

  var bill = Bill()
  for at, sku in goods.sorted() {
    invariant bill.items.size == at and bill.discounts.is_empty()

    bill.add_item(sku, listed(offers, sku))
  }

  var is_free = List.filled(goods.size, true)
  for bundle in bundles_by_saving(offers) { apply_bundle(edit bill, edit is_free, bundle) }

  spend = bill.total
  if best_threshold(offers, spend) is some(threshold) and min(threshold.off, spend) > 0 {
    cents = min(threshold.off, spend)
    bill.deduct(Discount { source: :threshold, name: threshold.name, cents }, everything(bill))
  }

  Promoted { bill, gift: best_gift(offers, spend) }
}

// A gift is added at its list price, which is then taken off the whole bill. So a shopper who
// returns the goods and keeps the gift pays its share.
pub fn add_gift(edit bill: Bill, gift: Gift) {
  // A gift costs nothing, and spends no coupon.
  claim bill.total == old bill.total and bill.coupon_codes() == (old bill).coupon_codes()
  claim bill.extends(old bill)

  bill.add_item(gift.sku, gift.product)
  discount = Discount { source: :gift, name: gift.name, cents: gift.product.price }
  bill.deduct(discount, everything(bill))
}

fn everything(bill: Bill) -> List<Bool> { List.filled(bill.items.size, true) }

fn listed(offers: Offers, sku: Name) -> Product {
  offers.products.get(sku) else panic("carts and promotions name only listed products")
}

// Leaves out a bundle that's no cheaper than its contents.
fn bundles_by_saving(offers: Offers) -> List<Bundle> {
  var bundles = List<Bundle>()
  for name, promotion in offers.promotions {
    :bundle(price, skus) = promotion else continue
    saving = skus.sum(sku => Int(listed(offers, sku).price)) - price
    if saving > 0 { bundles.push(Bundle { name, skus, saving }) }
  }

  bundles.sorted_by(bundle => (-bundle.saving, bundle.name[..]))
}

// Makes as many of the bundle as it can from the items that are still free of any bundle.
fn apply_bundle(edit bill: Bill, edit is_free: List<Bool>, bundle: Bundle) {
  claim bill.items.size == old bill.items.size
  claim bill.coupon_codes() == (old bill).coupon_codes()

  var covered = List.filled(is_free.size, false), count = 0
  while find_bundle(bill, is_free, bundle.skus) is some(positions) {
    for at in positions { (is_free[at], covered[at]) = (false, true) }
    count += 1
  }

  if count == 0 { return }
  discount = Discount { source: :bundle, name: bundle.name, cents: count * bundle.saving }
  bill.deduct(discount, covered)
}

// Returns the positions of the first free items that make up one bundle.
fn find_bundle(bill: Bill, is_free: [Bool], skus: [Name]) -> List<Size>? {
  var wanted = copy skus, positions = List<Size>()
  for at, item in bill.items {
    if is_free[at] and wanted.find(item.sku) is some(found) {
      wanted.remove(found)
      positions.push(at)
      if wanted.is_empty() { return positions }
    }
  }

  none
}

fn best_threshold(offers: Offers, spend: Size) -> Threshold? {
  reached = offers.promotions.filter_map((name, promotion) => match promotion {
    :threshold(needed, off) if needed <= spend => Threshold { name, off }
    else => none
  })

  reached.min_by(threshold => (-threshold.off, threshold.name[..]))
}

fn best_gift(offers: Offers, spend: Size) -> Gift? {
  reached = offers.promotions.filter_map((name, promotion) => match promotion {
    :gift(needed, sku) if needed <= spend => Gift {
      name,
      spend: needed,
      sku,
      product: listed(offers, sku),
    }
    else => none
  })

  reached.min_by(gift => (-gift.spend, gift.name[..]))
}

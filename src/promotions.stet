// Applies the show's own promotions to a cart's goods. None of them depends on the coupons.
import ./bill { Bill, Discount, Gift, Item }
import ./offers { BundleContents, Offers, Product }
import ./units { Amount, Name }

// The gift isn't on the bill yet, so that no coupon covers it.
pub data Promoted { bill: Bill, gift: Gift? }

data Bundle { name: Name, skus: BundleContents, saving: Size }
data Threshold { name: Name, off: Amount }

// Whether the bill begins with these goods, by SKU, at these offers' categories and list prices.
pub spec fn lists_goods(bill: Bill, offers: Offers, goods: [Name]) -> Bool {
  goods.size <= bill.items.size and every i in 0..goods.size {
    bill.items[i].sku == goods.sorted()[i] and is_as_listed(bill.items[i], offers)
  }
}

spec fn is_as_listed(item: Item, offers: Offers) -> Bool {
  offers.products.get(item.sku) == Product { category: item.category, price: item.price }
}

// `goods` has a SKU for each unit, and all of them have to be listed in the offers.
pub fn apply(offers: Offers, goods: [Name]) -> Promoted {
  claim result.bill.items.size == goods.size and result.bill.coupon_codes().is_empty()
  claim lists_goods(result.bill, offers, goods) and result.bill.gift_spend is none
  claim if result.gift is some(gift) {
    offers.promotions.get(gift.name) == :gift(gift.spend, gift.sku)
  }

  var bill = Bill()
  for at, sku in goods.sorted() {
    invariant every i in 0..at {
      bill.items[i].sku == goods.sorted()[i] and is_as_listed(bill.items[i], offers)
    }

    bill.add_item(sku, listed(offers, sku))
  }

  var is_free = List.filled(goods.size, true)
  for bundle in bundles_by_saving(offers) { apply_bundle(edit bill, edit is_free, bundle) }

  spend = bill.total
  if best_threshold(offers, spend) is some(threshold) and min(threshold.off, spend) > 0 {
    cents = min(threshold.off, spend)
    bill.deduct(Discount { source: :threshold, name: threshold.name, cents }, everything(bill))
  }

  Promoted { bill, gift: best_gift(offers, spend) }
}

fn everything(bill: Bill) -> List<Bool> { List.filled(bill.items.size, true) }

fn listed(offers: Offers, sku: Name) -> Product {
  offers.products.get(sku) else panic("carts and promotions name only listed products")
}

// Leaves out a bundle that's no cheaper than its contents.
fn bundles_by_saving(offers: Offers) -> List<Bundle> {
  var bundles = List<Bundle>()
  for name, promotion in offers.promotions {
    :bundle(price, skus) = promotion else continue
    saving = skus.sum(sku => Int(listed(offers, sku).price)) - price
    if saving > 0 { bundles.push(Bundle { name, skus, saving }) }
  }

  bundles.sorted_by(bundle => (-bundle.saving, bundle.name[..]))
}

// Makes as many of the bundle as it can from the items that are still free of any bundle.
fn apply_bundle(edit bill: Bill, edit is_free: List<Bool>, bundle: Bundle) {
  proved require is_free.size == bill.items.size
  claim bill.extends(old bill)
    and bill.items.size == old bill.items.size
    and is_free.size == old is_free.size
  claim bill.coupon_codes() == (old bill).coupon_codes()

  // An item gets a share only if the bundle names it and it's in no other, and it's then taken.
  claim every i in 0..is_free.size {
    (bill.items[i] == (old bill).items[i] and is_free[i] == (old is_free)[i])
      or (bundle.skus.has(bill.items[i].sku) and (old is_free)[i] and not is_free[i])
  }

  var covered = List.filled(is_free.size, false), count = 0
  while find_bundle(bill, is_free, bundle.skus) is some(positions) {
    invariant every i in 0..is_free.size {
      if covered[i] {
        count > 0 and bundle.skus.has(bill.items[i].sku) and (old is_free)[i] and not is_free[i]
      } else {
        is_free[i] == (old is_free)[i]
      }
    }

    for at in positions { (is_free[at], covered[at]) = (false, true) }
    count += 1
  }

  if count == 0 { return }
  discount = Discount { source: :bundle, name: bundle.name, cents: count * bundle.saving }
  bill.deduct(discount, covered)
}

// Returns the positions of the first free items that make up one bundle.
fn find_bundle(bill: Bill, is_free: [Bool], skus: [Name]) -> List<Size>? {
  claim if result is some(found) {
    found.size == skus.size and every at in found {
      at < bill.items.size and at < is_free.size and is_free[at] and skus.has(bill.items[at].sku)
    }
  }

  var wanted = copy skus, positions = List<Size>()
  for at, item in bill.items {
    if is_free[at] and wanted.find(item.sku) is some(found) {
      wanted.remove(found)
      positions.push(at)
      if wanted.is_empty() { return positions }
    }
  }

  none
}

fn best_threshold(offers: Offers, spend: Size) -> Threshold? {
  claim if result is some(best) {
    offers.promotions.get(best.name) is some(:threshold(needed, off))
      and needed <= spend
      and off == best.off
  }

  // No other that's reached takes off more, or as much with an earlier name.
  claim every name, promotion in offers.promotions {
    if promotion is :threshold(needed, off) and needed <= spend {
      result is some(best) and (off < best.off or (off == best.off and best.name <= name))
    }
  }

  reached = offers.promotions.filter_map((name, promotion) => match promotion {
    :threshold(needed, off) if needed <= spend => Threshold { name, off }
    else => none
  })

  reached.min_by(threshold => (-threshold.off, threshold.name[..]))
}

fn best_gift(offers: Offers, spend: Size) -> Gift? {
  claim if result is some(best) {
    offers.promotions.get(best.name) == :gift(best.spend, best.sku)
      and best.spend <= spend
      and offers.products.get(best.sku) == best.product
  }

  // No other that's reached has a higher spend, or as high with an earlier name.
  claim every name, promotion in offers.promotions {
    if promotion is :gift(needed, _) and needed <= spend {
      result is some(best) and (needed < best.spend or (needed == best.spend and best.name <= name))
    }
  }

  reached = offers.promotions.filter_map((name, promotion) => match promotion {
    :gift(needed, sku) if needed <= spend => Gift {
      name,
      spend: needed,
      sku,
      product: listed(offers, sku),
    }
    else => none
  })

  reached.min_by(gift => (-gift.spend, gift.name[..]))
}

// The replies of several lines. Only the last line of a reply begins with OK.
import ./bill { Discount, Item }
import ./coupons { Lapse }
import ./offers { Offers }
import ./quotes { Quote, SkipReason }
import ./units { Name }

pub fn list_offers(offers: Offers) -> Text {
  var text = ""
  for sku, product in offers.products {
    text.add("product {sku} {product.category} {product.price}\n")
  }

  for name, promotion in offers.promotions {
    text.add(match promotion {
      :bundle(price, skus) => "bundle {name} {price} {skus.join(" ")}\n"
      :threshold(spend, off) => "threshold {name} {spend} {off}\n"
      :gift(spend, sku) => "gift {name} {spend} {sku}\n"
    })
  }

  text + "OK {offers.revision}"
}

pub fn show_quote(quote: Quote, lapsed: [(Name, Lapse)]) -> Text {
  var text = breakdown(quote.bill.items, quote.bill.discounts)
  for (code, lapse) in lapsed { text.add("skipped {code} {lapse.name}\n") }
  for skipped in quote.skipped {
    text.add("skipped {skipped.code} {explain(skipped.reason)}\n")
  }

  text + "compared {quote.compared}\nOK {quote.bill.total}"
}

// Clients count items and discounts from 1.
fn breakdown(items: [Item], discounts: [Discount]) -> Text {
  var text = ""
  for at, item in items {
    text.add("item {at + 1} {item.sku} {item.price} {item.paid}")
    for share in item.shares { text.add(" {share.discount + 1}:{share.cents}") }
    text.add("\n")
  }

  for at, discount in discounts {
    text.add("discount {at + 1} {discount.source.name} {discount.name} {discount.cents}\n")
  }

  text
}

fn explain(reason: SkipReason) -> Text {
  match reason {
    :no_goods => "no_goods"
    :short(cents) => "short {cents}"
    :outdone(best) => "outdone {best.total} {best.combination.map(it => it.code).join(" ")}"
  }
}

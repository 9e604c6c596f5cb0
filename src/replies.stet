// Writes the replies that show something. Only the last line of a reply begins with OK.
import ./bill { Bill }
import ./coupons { Coupon }
import ./offers { Offers }
import ./orders { Order }
import ./quotes { Quote, SkipReason }

pub fn list_offers(offers: Offers) -> Text {
  var text = ""
  for sku, product in offers.products {
    text.add("product {sku} {product.category} {product.price}\n")
  }

  for name, promotion in offers.promotions {
    text.add(match promotion {
      :bundle(price, skus) => "bundle {name} {price} {skus.join(" ")}\n"
      :threshold(spend, off) => "threshold {name} {spend} {off}\n"
      :gift(spend, sku) => "gift {name} {spend} {sku}\n"
    })
  }

  text + "OK {offers.revision}"
}

pub fn show_quote(quote: Quote) -> Text {
  var text = breakdown(quote.bill)
  for (code, lapse) in quote.lapsed { text.add("skipped {code} {lapse.name}\n") }
  for skipped in quote.skipped {
    text.add("skipped {skipped.code} {explain(skipped.reason)}\n")
  }

  text + "compared {quote.compared}\nOK {quote.bill.total}"
}

pub fn show_order(order: Order) -> Text {
  var text = breakdown(order.bill)
  for at, returned_in in order.returned_in {
    if returned_in is some(id) { text.add("returned {at + 1} {id}\n") }
  }

  text + "offers {order.revision}\nOK {order.bill.total} {order.refunded()}"
}

pub fn show_coupon(coupon: Coupon, now: Moment) -> Text {
  orders = coupon.spent_on.map(order_id => "order {order_id}\n").join("")
  "{orders}OK {coupon.lapse(now)?.name else "usable"} {coupon.uses_left()}"
}

// Clients count items and discounts from 1.
fn breakdown(bill: Bill) -> Text {
  var text = ""
  for at, item in bill.items {
    text.add("item {at + 1} {item.sku} {item.price} {item.paid}")
    for share in item.shares { text.add(" {share.discount + 1}:{share.cents}") }
    text.add("\n")
  }

  for at, discount in bill.discounts {
    text.add("discount {at + 1} {discount.source.name} {discount.name} {discount.cents}\n")
  }

  text
}

fn explain(reason: SkipReason) -> Text {
  match reason {
    :no_goods => "no_goods"
    :short(cents) => "short {cents}"
    :outdone(best) => "outdone {best.total} {best.combination.map(it => it.code).join(" ")}"
  }
}

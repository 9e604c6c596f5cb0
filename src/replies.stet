// Writes the replies that show something. Only the last line of a reply begins with OK.
import ./bill { Bill }
import ./coupons { Kept, Presented, ShowCode }
import ./offers { Offers }
import ./orders { Order }
import ./quotes { Quote, SkipReason }
import ./units { Name }

// A text lacks its last newline. The offers can come to megabytes, and many clients ask for them at
// once, so they're shared and only written out as they're sent.
pub type Reply = text(Text) | offers(Frozen<Offers>)

const piece_size = 32 << 10

pub fn Reply.send<E>(self, send_piece: fn(Str) fails E) {
  match self {
    :text(text) => send_piece("{text}\n")
    :offers(offers) => {
      var piece = ""
      list_offers(offers, line => {
        if piece.size >= piece_size { send_piece(replace(edit piece, "")) }
        piece.add("{line}\n")
      })

      send_piece(piece)
    }
  }
}

fn list_offers<E>(offers: Offers, add_line: fn(Str) fails E) {
  for sku, product in offers.products {
    add_line("product {sku} {product.category} {product.price}")
  }

  for name, promotion in offers.promotions {
    add_line(match promotion {
      :bundle(price, skus) => "bundle {name} {price} {skus.join(" ")}"
      :threshold(spend, off) => "threshold {name} {spend} {off}"
      :gift(spend, sku) => "gift {name} {spend} {sku}"
    })
  }

  add_line("OK {offers.revision}")
}

pub fn show_quote(quote: Quote) -> Text {
  var text = breakdown(quote.bill)
  for (code, lapse) in quote.lapsed { text.add("skipped {code} {lapse.name}\n") }
  for skipped in quote.skipped {
    text.add("skipped {skipped.code} {explain(skipped.reason)}\n")
  }

  text + "compared {quote.compared}\nOK {quote.bill.total}"
}

pub fn show_order(order: Order) -> Text {
  var text = breakdown(order.bill)
  for at, returned_in in order.returned_in() {
    if returned_in is some(id) { text.add("returned {at + 1} {id}\n") }
  }

  text + "offers {order.revision}\nOK {order.bill.total} {order.refunded()}"
}

pub fn show_coupon(it: Presented, now: Moment) -> Text {
  orders = it.coupon.spent_on.map(order_id => "order {order_id}\n").join("")
  "{orders}OK {state_of(it, now)} {it.coupon.uses_left()}"
}

// A code's state is what it is to a shopper who hasn't used it, apart from held quotes.
pub fn show_code(code: Name, show: ShowCode, held: Size, now: Moment) -> Text {
  unused = Presented { code, coupon: show.coupon(), supply: show.supply(Kept {}) }
  "OK {state_of(unused, now)} {show.ordered} {held} {show.limit - show.ordered - held}"
}

fn state_of(it: Presented, now: Moment) -> Text { it.lapse(now)?.name else "usable" }

// Clients count items and discounts from 1.
fn breakdown(bill: Bill) -> Text {
  var text = ""
  for at, item in bill.items {
    text.add("item {at + 1} {item.sku} {item.price} {item.paid}")
    for share in item.shares { text.add(" {share.discount + 1}:{share.cents}") }
    text.add("\n")
  }

  for at, discount in bill.discounts {
    text.add("discount {at + 1} {discount.source.name} {discount.name} {discount.cents}\n")
  }

  text
}

fn explain(reason: SkipReason) -> Text {
  match reason {
    :no_goods => "no_goods"
    :short(cents) => "short {cents}"
    :outdone(best) => "outdone {best.total} {best.combination.map(it => it.code).join(" ")}"
  }
}

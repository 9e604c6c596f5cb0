// Filling a cart, and how long it lasts.
import server/scenarios { wait }
import ./client { open_cart, quoted_total, send, send_all }
import ./setups { with_lamp_and_pouch, with_promotions, with_show }

with scenarios

// ## Goods and coupons

test "a cart takes only its shopper's coupons, and each of them once" {
  with_show(() => {
    send_all("shop", ["CART bo order-1"])
    expect send("shop", "APPLY VIP") == "ERR missing VIP"
    send_all("shop", ["ABORT", "CART ann order-1", "ADD lamp 1", "APPLY VIP"])
    expect send("shop", "APPLY VIP") == "ERR exists VIP"
    expect quoted_total("shop") == "OK 3800"

    send_all("shop", ["UNAPPLY VIP"])
    expect send("shop", "UNAPPLY VIP") == "ERR missing VIP"
    expect quoted_total("shop") == "OK 5000"
  })
}

test "a cart has from 1 to 500 items, and up to 8 coupons" {
  with_show(() => {
    send_all("shop", ["CART ann order-1", "ADD lamp 499", "ADD cream 1"])
    expect send("shop", "ADD cream 1") == "ERR too_many"
    send_all("shop", ["REMOVE lamp", "REMOVE cream"])
    expect send("shop", "REMOVE lamp") == "ERR missing lamp"
    expect send("shop", "QUOTE") == "ERR empty"

    for i in 0..9 {
      send_all("host", ["ISSUE ann C{i} 1"])
      expect send("shop", "APPLY C{i}") == if i < 8 { "OK" } else { "ERR too_many" }
    }
  })
}

// ## The pin

test "a cart keeps the offers that it pinned, for ten minutes" {
  with_show(() => {
    send_all("shop", ["CART ann early", "ADD lamp 1"])
    send_all("host", ["EDIT", "PRODUCT lamp home 6000", "PRODUCT rug home 900", "PUBLISH"])
    expect send("host", "CART bo late") == "OK 2"
    send_all("host", ["ADD lamp 1"])
    expect quoted_total("host") == "OK 6000"

    wait(9m + 50s)
    expect send("shop", "ADD rug 1") == "ERR missing rug"
    expect quoted_total("shop") == "OK 5000"
    wait(10s)
    expect send("shop", "QUOTE") == "ERR expired offers"
  })
}

test "OFFERS shows the current offers, even in a cart that pinned earlier ones" {
  with_lamp_and_pouch(() => {
    send_all("shop", ["CART ann o1", "ADD lamp 1"])
    send_all("host", ["EDIT", "PRODUCT lamp home 12000", "PUBLISH"])
    expect send("shop", "OFFERS") == "product lamp home 12000\nproduct pouch extras 500\nOK 2"
    expect quoted_total("shop") == "OK 10000"
  })
}

test "a cart can't change once its pin and its hold have both run out" {
  with_promotions([], () => {
    for cart in ["o1", "o2"] { open_cart("ann", cart, "lamp", []) }
    wait(9m + 50s)
    for cart in ["o1", "o2"] { expect quoted_total(cart) == "OK 10000" }
    wait(40s)
    expect send("o1", "COMMIT 10000") == "OK 10000"

    wait(30s)
    expect send("o2", "REMOVE lamp") == "ERR expired offers"
    expect send("o2", "COMMIT 10000") == "ERR expired quote"
  })
}

test "a change during the hold is a cart's last, once its pin has run out" {
  with_lamp_and_pouch(() => {
    send_all("host", ["CART ann o1", "ADD lamp 1"])
    wait(9m + 50s)
    expect quoted_total("host") == "OK 10000"
    wait(30s)
    expect send("host", "ADD pouch 1") == "OK"
    expect send("host", "REMOVE pouch") == "ERR expired offers"
    expect send("host", "COMMIT 10000") == "ERR no_quote"
    expect send("host", "ITEM 1") == "ERR no_session"
    expect send("host", "EDIT") == "ERR in_session"
    expect send("host", "ABORT") == "OK"
  })
}

type CartSeconds = Int where 500 <= it <= 700

test "a cart is refused just when it can't buy anything, and then only ABORT ends it" (
  quoted_at: CartSeconds?,
  asked_at: CartSeconds,
) {
  with_promotions([], () => {
    send_all("host", ["ISSUE ann IN 1", "ISSUE ann OUT 1"])
    open_cart("ann", "o1", "lamp", ["IN"])
    var now = 0, ends = 600, commit_reply = "ERR no_quote"
    if quoted_at is some(at) and at < min(asked_at, 600) {
      wait(1s * at)
      send_all("o1", ["QUOTE"])
      (now, ends, commit_reply) = (at, max(600, at + 60), "ERR expired quote")
    }

    wait(1s * (asked_at - now))
    change = each("ADD cream 1", "REMOVE lamp", "APPLY OUT", "UNAPPLY IN")
    if asked_at < ends { return send_all("o1", [change]) }
    for request in [change, "QUOTE", "ADD rug 1", "APPLY NONE"] {
      expect send("o1", request) == "ERR expired offers"
    }

    expect send("o1", "COMMIT 9999") == commit_reply
    expect send("o1", "CART ann o2") == "ERR in_session"
    send_all("o1", ["ABORT", "CART ann o1", "ADD lamp 1", "QUOTE", "COMMIT 10000"])
  })
}

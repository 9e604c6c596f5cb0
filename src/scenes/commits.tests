// Turning a held quote into an order.
import tasks
import server/scenarios { close, set_disk_fault, wait, write_bytes }
import ./client { quoted_total, send, send_all, send_behind, sign_in, wait_if_unanswered }
import ./setups { sample_breakdown, sample_cart, with_show }

with scenarios

// ## The held quote

test "a commit records the quote's breakdown, and spends only the coupons that won" {
  with_show(() => {
    send_all("shop", sample_cart + ["QUOTE"])
    send_all("host", ["EDIT", "END duo", "PRODUCT lamp home 9000", "PUBLISH"])
    expect send("shop", "COMMIT 7600") == "OK 7600"
    expect send("shop", "COMMIT 7600") == "ERR no_session"
    expect send("shop", "CART ann order-1") == "ERR exists order-1"

    expect send("shop", "ORDER ann order-1") == "{sample_breakdown}\noffers 1\nOK 7600 0"
    expect send("shop", "ORDER bo order-1") == "ERR missing order-1"
    expect send("shop", "COUPON ann FIVE") == "order order-1\nOK spent 0"
    expect send("shop", "COUPON ann VIP") == "OK usable 1"
  })
}

test "a commit needs a quote of the cart as it is, and that quote's total" {
  with_show(() => {
    send_all("shop", sample_cart)
    expect send("shop", "COMMIT 7600") == "ERR no_quote"
    send_all("host", ["ISSUE ann MORE 1"])
    send_all("shop", ["QUOTE"])
    expect send("shop", "COMMIT 7599") == "ERR mismatch"

    send_all("shop", [each("ADD lamp 1", "REMOVE lamp", "APPLY MORE", "UNAPPLY FIVE")])
    expect send("shop", "COMMIT 7600") == "ERR no_quote"
  })
}

test "an order has the prices and the revision that its cart pinned" {
  with_show(() => {
    send_all("shop", ["CART ann order-1"])
    send_all("host", ["EDIT", "PRODUCT lamp home 1", "THRESHOLD new 0 1", "PUBLISH"])
    send_all("shop", ["ADD lamp 1", "QUOTE", "COMMIT 5000"])
    expect send("shop", "ORDER ann order-1") == "item 1 lamp 5000 5000\noffers 1\nOK 5000 0"
  })
}

test "a change to a cart that's rejected leaves its quote held" {
  with_show(() => {
    send_all("shop", sample_cart + ["QUOTE"])
    change = each("ADD rug 1", "ADD lamp 500", "REMOVE pouch", "APPLY VIP", "UNAPPLY MORE")
    expect send("shop", change).starts_with("ERR")
    expect send("shop", "COMMIT 7600") == "OK 7600"
  })
}

test "a quote is held for a minute, even if its coupon and its pin run out meanwhile" {
  with_show(() => {
    send_all("host", ["ISSUE ann FLASH 50% for=600"])
    send_all("shop", ["CART ann order-1", "ADD lamp 1", "APPLY FLASH", "QUOTE"])
    wait(60s)
    expect send("shop", "COMMIT 2500") == "ERR expired quote"

    wait(8m + 50s)
    expect quoted_total("shop") == "OK 2500"
    wait(59s)
    expect send("shop", "COUPON ann FLASH") == "OK expired 1"
    expect send("shop", "COMMIT 2500") == "OK 2500"
  })
}

// ## Races

test "of three carts that commit one coupon at once, only as many as it has uses succeed" {
  with_show(() => {
    uses = each(1, 2)
    send_all("host", ["ISSUE ann HOT 1000 uses={uses}", "ISSUE ann ANY 100 uses=3"])
    carts = ["a", "b", "c"]
    for cart in carts {
      sign_in(cart)
      send_all(cart, ["CART ann {cart}", "ADD lamp 1", "APPLY ANY", "APPLY HOT", "QUOTE"])
    }

    replies = simulate(only: [], () => tasks.map(carts, cart => send(cart, "COMMIT 3900")))
    expect replies.count(reply => reply == "OK 3900") == uses
    expect replies.count(reply => reply == "ERR spent HOT") == 3 - uses

    // A cart that lost has spent nothing, and can go on without that coupon.
    expect send("shop", "COUPON ann ANY").ends_with("OK usable {3 - uses}")
    loser = carts[replies.find("ERR spent HOT") else panic("one of them lost")]
    expect send(loser, "QUOTE").ends_with("skipped HOT spent\ncompared 2\nOK 4900")
    expect send(loser, "COMMIT 4900") == "OK 4900"
  })
}

test "an order that's committed twice at once is charged once" {
  with_show(() => {
    clients = ["shop", "host"]
    for client in clients {
      send_all(client, ["CART ann order-1", "ADD lamp 1", "QUOTE"])
    }

    replies = simulate(only: [], () => tasks.map(clients, client => send(client, "COMMIT 5000")))
    expect replies.sorted() == ["ERR exists order-1", "OK 5000"]
  })
}

// ## A slow or failing disk

test "a commit that's still being saved when its connection drops isn't charged again by a retry" {
  with_show(() => {
    send_all("shop", sample_cart + ["QUOTE"])
    set_disk_fault(:slow(2s))
    send_behind("shop", "COMMIT 7600")
    close("shop")

    expect send("host", "ORDER ann order-1") == "ERR missing order-1"
    expect send("host", "COUPON ann FIVE") == "OK usable 1"
    send_all("host", sample_cart + ["QUOTE"])
    expect send("host", "COMMIT 7600") == "ERR exists order-1"
    expect send("host", "ORDER ann order-1").ends_with("OK 7600 0")
    expect send("host", "COUPON ann FIVE") == "order order-1\nOK spent 0"
  })
}

test "a saved order is confirmed without waiting for the requests that were sent behind it" {
  with_show(() => {
    send_all("host", sample_cart + ["QUOTE"])
    set_disk_fault(:slow(1s))
    coupons = List.filled_by(30, i => "ISSUE bo C{i} 100\n").join("")
    expect write_bytes("host", "COMMIT 7600\n{coupons}", 10s).bytes().starts_with("OK 7600\n")
  })
}

test "a quote arrives while it's still held, however slow the requests behind it are" {
  with_show(() => {
    send_all("host", sample_cart)
    set_disk_fault(:slow(1s))
    coupons = List.filled_by(70, i => "ISSUE bo C{i} 100\n").join("")
    expect write_bytes("host", "QUOTE\n{coupons}", 60s).bytes().contains("\nOK 7600\n")
  })
}

// This runs many times, with a crash, a power loss or a bad disk at each write in turn.
test "whatever fails, an order and its coupons are saved together, and a confirmed one is kept" {
  with_show(() => {
    send_all("shop", sample_cart + ["QUOTE"])
    reply = simulate(() => send("shop", "COMMIT 7600"))
    wait_if_unanswered(reply)

    sign_in("after")
    order = send("after", "ORDER ann order-1")
    coupons = ["CARE20", "FIVE"].map(code => send("after", "COUPON ann {code}"))
    if order == "ERR missing order-1" {
      expect reply != "OK 7600" and coupons.all(coupon => coupon == "OK usable 1")
    } else {
      expect reply != "ERR unavailable" and order.starts_with(sample_breakdown)
      expect coupons.all(coupon => coupon == "order order-1\nOK spent 0")
    }
  })
}

// A client that's retrying takes "ERR exists" to mean that its order went through.
test "whatever fails, a commit is only told that its order exists once that's safely saved" {
  with_show(() => {
    clients = ["shop", "host"]
    for client in clients {
      send_all(client, ["CART ann order-1", "ADD lamp 1", "QUOTE"])
    }

    replies = simulate(() => tasks.map(clients, client => send(client, "COMMIT 5000")))
    expect replies.count(reply => reply == "OK 5000") <= 1

    sign_in("after")
    is_saved = send("after", "ORDER ann order-1").ends_with("OK 5000 0")
    expect is_saved or not replies.any(reply => reply is "OK 5000" | "ERR exists order-1")
  })
}

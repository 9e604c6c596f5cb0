// Carts of one purchase, which share its places.
import tasks
import server/scenarios { close, set_disk_fault, wait }
import ./client { lamp_without, open_cart, open_cart_on, quoted_total, send, send_all, send_behind }
import ./setups { with_promotions }

with scenarios

// The carts "first" and "retry" are both for Ann's order o1, and the first has been quoted with
// ONE.
fn with_retry(options: Str, scene: fn()) {
  with_promotions([], () => {
    send_all("host", ["ANNOUNCE ONE 1000 {options}"])
    for cart in ["first", "retry"] { open_cart_on(cart, "ann", "o1", "lamp", ["ONE"]) }
    expect quoted_total("first") == "OK 9000"
    scene()
  })
}

test "a retry gets the show code that its first try holds" {
  with_retry("limit=5", () => {
    expect quoted_total("retry") == "OK 9000"
    expect send("shop", "CODE ONE") == "OK usable 0 1 4"
  })
}

test "two carts of one purchase share a place, and the first to commit takes it" {
  with_retry("limit=1", () => {
    expect quoted_total("retry") == "OK 9000"
    expect send("shop", "CODE ONE") == "OK usable 0 1 0"
    expect send("host", "LIMIT ONE 1") == "OK"
    for (shopper, id) in [("bob", "o1"), ("ann", "o2")] {
      open_cart(shopper, id, "lamp", ["ONE"])
      expect send(id, "QUOTE") == lamp_without("ONE", "held")
    }

    expect send("retry", "COMMIT 9000") == "OK 9000"
    expect send("shop", "CODE ONE") == "OK sold_out 1 0 0"
    expect send("first", "COMMIT 9000") == "ERR exists o1"
  })
}

test "a shared place is kept until both carts have let go of it" {
  with_retry("limit=1", () => {
    expect quoted_total("retry") == "OK 9000"
    (leaving, staying) = each(("first", "retry"), ("retry", "first"))
    ending = each("ABORT", "UNAPPLY ONE", "drop")
    if ending == "drop" { close(leaving) } else { send_all(leaving, [ending]) }
    expect send("shop", "CODE ONE") == "OK usable 0 1 0"
    open_cart("bob", "o2", "lamp", ["ONE"])
    expect send("o2", "QUOTE") == lamp_without("ONE", "held")

    (request, reply, code) =
      each(("COMMIT 9000", "OK 9000", "OK sold_out 1 0 0"), ("ABORT", "OK", "OK usable 0 0 1"))
    expect send(staying, request) == reply
    expect send("shop", "CODE ONE") == code
  })
}

test "each cart of a purchase has its own hold" {
  with_retry("limit=1", () => {
    wait(40s)
    expect quoted_total("retry") == "OK 9000"
    wait(30s)
    expect send("shop", "CODE ONE") == "OK usable 0 1 0"
    expect send("first", "COMMIT 9000") == "ERR expired quote"
    (request, reply, code) =
      each(("COMMIT 9000", "OK 9000", "OK sold_out 1 0 0"), ("ABORT", "OK", "OK usable 0 0 1"))
    expect send("retry", request) == reply
    expect send("shop", "CODE ONE") == code
  })
}

test "a retry leaves out a code that was withdrawn or has expired, and the first try keeps it" {
  with_retry("limit=1 for=30", () => {
    reason = each("withdrawn", "expired")
    if reason == "withdrawn" { send_all("host", ["WITHDRAW ONE"]) } else { wait(30s) }
    expect send("retry", "QUOTE") == lamp_without("ONE", reason)
    expect send("shop", "CODE ONE") == "OK {reason} 0 1 0"
    expect send("first", "COMMIT 9000") == "OK 9000"
  })
}

test "a retry that's quoted after its order has taken the place keeps no second one" {
  with_retry("limit=5 uses=2", () => {
    set_disk_fault(:slow(2s))
    send_behind("first", "COMMIT 9000")
    if each(true, false) { wait(5s) }
    expect quoted_total("retry") == "OK 9000"
    expect send("shop", "CODE ONE") == "OK usable 1 0 4"
    expect send("retry", "COMMIT 9000") == "ERR exists o1"
  })
}

test "a cart that's quoted after its purchase's order leaves out a code that the order used up" {
  with_retry("limit=5", () => {
    expect send("first", "COMMIT 9000") == "OK 9000"
    expect send("retry", "QUOTE") == lamp_without("ONE", "spent")
    expect send("retry", "COMMIT 10000") == "ERR exists o1"
    expect send("shop", "CODE ONE") == "OK usable 1 0 4"
    expect send("shop", "ORDER ann o1").ends_with("OK 9000 0")
  })
}

test "a first try keeps its place when a retry without the code gets the order" {
  with_retry("limit=1", () => {
    send_all("retry", ["UNAPPLY ONE"])
    expect quoted_total("retry") == "OK 10000"
    expect send("retry", "COMMIT 10000") == "OK 10000"
    expect send("shop", "CODE ONE") == "OK usable 0 1 0"
    expect send("first", "COMMIT 9000") == "ERR exists o1"
    expect send("shop", "CODE ONE") == "OK usable 0 1 0"

    send_all("first", ["ABORT"])
    expect send("shop", "CODE ONE") == "OK usable 0 0 1"
    expect send("shop", "COUPON ann ONE") == "OK usable 1"
  })
}

test "in a rush of retries, no purchase loses a code to itself or takes two places" {
  with_promotions([], () => {
    (options, code) = each(("limit=1", "OK sold_out 1 0 0"), ("limit=2 uses=2", "OK usable 1 0 1"))
    send_all("host", ["ANNOUNCE ONE 1000 {options}"])
    carts = ["a", "b", "c"]
    for cart in carts { open_cart_on(cart, "ann", "o1", "lamp", ["ONE"]) }
    replies = simulate(only: [], () => tasks.map(carts, cart => {
      send(cart, "COMMIT {quoted_total(cart).trim_prefix("OK ")}")
    }))

    expect replies.sorted() == ["ERR exists o1", "ERR exists o1", "OK 9000"]
    expect send("shop", "CODE ONE") == code
  })
}

// Changing a show code's limit.
import tasks
import server/scenarios { set_disk_fault, wait }
import ./client {
  buy_lamp, lamp_without, open_cart, quoted_total, restart, send, send_all, send_behind, sign_in,
  wait_if_unanswered,
}
import ./setups { with_last_place_kept, with_order, with_promotions, with_three_places_taken }

with scenarios

test "a sold-out code that gets more places is usable again, but not by those who spent it" {
  with_promotions([], () => {
    send_all("host", ["ANNOUNCE LIVE 20% limit=1"])
    buy_lamp("ann", "o1", "LIVE", 8_000)
    open_cart("bob", "o2", "lamp", ["LIVE"])
    expect send("o2", "QUOTE") == lamp_without("LIVE", "sold_out")

    for _ in 0..2 { expect send("host", "LIMIT LIVE 3") == "OK" }
    expect send("shop", "CODE LIVE") == "OK usable 1 0 2"
    expect quoted_total("o2") == "OK 8000"
    expect send("o2", "COMMIT 8000") == "OK 8000"
    expect send("shop", "CODE LIVE") == "OK usable 2 0 1"
    open_cart("ann", "o3", "lamp", ["LIVE"])
    expect send("o3", "QUOTE") == lamp_without("LIVE", "spent")
  })
}

test "a lower limit is kept through a restart, and the code sells out at it" {
  with_promotions([], () => {
    send_all("host", ["ANNOUNCE LIVE 20% limit=500"])
    buy_lamp("ann", "o1", "LIVE", 8_000)
    expect send("host", "LIMIT LIVE 2") == "OK"

    restart()
    expect send("shop", "CODE LIVE") == "OK usable 1 0 1"
    buy_lamp("bob", "o2", "LIVE", 8_000)
    expect send("shop", "CODE LIVE") == "OK sold_out 2 0 0"
    open_cart("cat", "o3", "lamp", ["LIVE"])
    expect send("o3", "QUOTE") == lamp_without("LIVE", "sold_out")
  })
}

test "a cart gets a new place at its next quote, and not before" {
  with_last_place_kept(() => {
    expect send("o2", "QUOTE") == lamp_without("LAST", "held")
    expect send("host", "LIMIT LAST 2") == "OK"
    expect send("shop", "CODE LAST") == "OK usable 0 1 1"
    expect send("o2", "COMMIT 9000") == "ERR mismatch"
    expect quoted_total("o2") == "OK 9000"
    for cart in ["o1", "o2"] { expect send(cart, "COMMIT 9000") == "OK 9000" }
    expect send("shop", "CODE LAST") == "OK sold_out 2 0 0"
  })
}

test "a withdrawn or expired code stays so when its limit changes" {
  with_promotions([], () => {
    send_all("host", ["ANNOUNCE OOPS 90% limit=100", "WITHDRAW OOPS", "LIMIT OOPS 200"])
    expect send("shop", "CODE OOPS") == "OK withdrawn 0 0 200"
    open_cart("ann", "o1", "lamp", ["OOPS"])
    expect send("o1", "QUOTE") == lamp_without("OOPS", "withdrawn")

    send_all("host", ["ANNOUNCE SOON 500 limit=5 for=1"])
    wait(2s)
    expect send("host", "LIMIT SOON 9") == "OK"
    expect send("shop", "CODE SOON") == "OK expired 0 0 9"
  })
}

test "only the host sets a limit, in any session, and only a show code's" {
  with_order(() => {
    send_all("host", ["ANNOUNCE LIVE 500 limit=5", "ISSUE ann MINE 500"])
    for code in ["MINE", "VIP", "duo", "NOTHING"] {
      expect send("host", "LIMIT {code} 5") == "ERR missing {code}"
    }

    for request in ["LIMIT LIVE", "LIMIT LIVE 0", "LIMIT LIVE 1000001"] {
      expect send("host", request) == "ERR syntax"
    }

    expect send("shop", "LIMIT LIVE 9") == "ERR denied"
    expect send("shop", "CODE LIVE") == "OK usable 0 0 5"

    offers = send("shop", "OFFERS")
    send_all("host", [each("EDIT", "CART ann order-2", "RETURN ann order-1 r1")])
    expect send("host", "LIMIT LIVE 1000000") == "OK"
    expect send("host", "EDIT") == "ERR in_session"
    expect send("host", "ABORT") == "OK"
    expect send("shop", "CODE LIVE") == "OK usable 0 0 1000000"
    expect send("shop", "OFFERS") == offers
  })
}

test "a limit goes down to the places that are ordered or held, and no further" {
  with_three_places_taken(() => {
    state = each("usable", "withdrawn")
    if state == "withdrawn" { send_all("host", ["WITHDRAW LIVE"]) }
    for limit in [1, 2] {
      expect send("host", "LIMIT LIVE {limit}") == "ERR in_use LIVE"
    }

    expect send("shop", "CODE LIVE") == "OK {state} 2 1 2"

    expect send("host", "LIMIT LIVE 3") == "OK"
    expect send("shop", "CODE LIVE") == "OK {state} 2 1 0"
    expect send("o3", "COMMIT 8000") == "OK 8000"
    expect send("host", "LIMIT LIVE 3") == "OK"
  })
}

test "a cart keeps its place under a lower limit when it's quoted again, and others get none" {
  with_three_places_taken(() => {
    send_all("host", ["LIMIT LIVE 3"])
    open_cart("dan", "o4", "lamp", ["LIVE"])
    expect quoted_total("o3") == "OK 8000"
    expect send("o4", "QUOTE") == lamp_without("LIVE", "held")
  })
}

test "a hold that has run out doesn't stand in the way of a lower limit" {
  with_three_places_taken(() => {
    wait(60s)
    expect send("host", "LIMIT LIVE 2") == "OK"
    expect send("shop", "CODE LIVE") == "OK sold_out 2 0 0"
    expect send("o3", "COMMIT 8000") == "ERR expired quote"
    expect send("o3", "QUOTE") == lamp_without("LIVE", "sold_out")
  })
}

test "a limit that's lowered in a rush is refused or kept to, and every quote can be paid" {
  with_promotions([], () => {
    send_all("host", ["ANNOUNCE RUSH 1000 limit=3"])
    carts = ["a", "b", "c"]
    for cart in carts { open_cart(cart, cart, "lamp", ["RUSH"]) }
    replies = simulate(only: [], () => tasks.map(["a", "b", "host", "c"], client => {
      if client == "host" { return send(client, "LIMIT RUSH 1") }
      total = quoted_total(client)
      expect send(client, "COMMIT {total.trim_prefix("OK ")}") == total
      total
    }))

    expect replies[2] is "OK" | "ERR in_use RUSH"
    limit = if replies[2] == "OK" { 1 } else { 3 }
    expect replies.count(reply => reply == "OK 9000") == limit
    expect send("shop", "CODE RUSH") == "OK sold_out {limit} 0 0"
  })
}

test "a quote that's made while a lower limit is being saved gets no place beyond it" {
  with_last_place_kept(() => {
    send_all("host", ["LIMIT LAST 2"])
    set_disk_fault(:slow(2s))
    send_behind("host", "LIMIT LAST 1")
    expect send("o2", "QUOTE") == lamp_without("LAST", "held")
    expect send("shop", "CODE LAST") == "OK usable 0 1 0"
  })
}

test "a lower limit leaves room for an order that's being saved, though its hold runs out" {
  with_three_places_taken(() => {
    // The store syncs files of its own after a minute, so the hold is moved past that.
    wait(20s)
    expect quoted_total("o3") == "OK 8000"
    wait(58s)
    set_disk_fault(:slow(5s))
    send_behind("o3", "COMMIT 8000")
    wait(3s)
    expect send("shop", "CODE LIVE") == "OK usable 2 0 3"
    expect send("host", "LIMIT LIVE 2") == "ERR in_use LIVE"
    expect send("shop", "CODE LIVE") == "OK usable 3 0 2"
  })
}

test "of a withdrawal, a commit and two limits at once, none undoes another's work" {
  with_three_places_taken(() => {
    for host in ["second", "third"] { sign_in(host, "host") }
    requests = [
      ("host", "LIMIT LIVE 4"),
      ("second", "WITHDRAW LIVE"),
      ("o3", "COMMIT 8000"),
      ("third", "LIMIT LIVE 9"),
    ]
    replies =
      simulate(only: [], () => tasks.map(requests, ((name, request)) => send(name, request)))
    expect replies == ["OK", "OK", "OK 8000", "OK"]
    expect send("shop", "CODE LIVE") is "OK withdrawn 3 0 1" | "OK withdrawn 3 0 6"
  })
}

test "whatever fails, a limit that was confirmed is kept, and one that was refused isn't" {
  with_three_places_taken(() => {
    limit = each(3, 9)
    reply = simulate(() => send("host", "LIMIT LIVE {limit}"))
    wait_if_unanswered(reply)

    restart()
    (changed, unchanged) = ("OK usable 2 0 {limit - 2}", "OK usable 2 0 3")
    code = send("shop", "CODE LIVE")
    match reply {
      "OK" => expect code == changed
      "ERR unavailable" => expect code == unchanged
      else => expect reply is "" | "ERR unsure" and [changed, unchanged].has(code)
    }

    expect send("host", "LIMIT LIVE {limit}") == "OK"
    expect send("shop", "CODE LIVE") == changed
  })
}

test "whatever fails, an order takes a new place only if the higher limit is saved too" {
  with_last_place_kept(() => {
    send_all("o1", ["COMMIT 9000"])
    replies = simulate(() => tasks.map(["host", "o2"], client => {
      if client == "host" { return send(client, "LIMIT LAST 2") }
      _ = send(client, "QUOTE")
      send(client, "COMMIT 9000")
    }))

    for reply in replies { wait_if_unanswered(reply) }
    restart()
    code = send("shop", "CODE LAST")
    if send("shop", "ORDER bob o2").ends_with("OK 9000 0") {
      expect code == "OK sold_out 2 0 0"
    } else {
      expect replies[1] != "OK 9000"
      expect code == "OK usable 1 0 1" or (code == "OK sold_out 1 0 0" and replies[0] != "OK")
    }
  })
}

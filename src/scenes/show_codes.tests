// Announcing, using up and withdrawing show codes.
import tasks
import server/scenarios { wait }
import ../main { with_server }
import ./client { lamp_without, open_cart, quoted_total, restart, send, send_all, sign_in }
import ./setups { with_last_place_kept, with_order, with_promotions }

with scenarios

test "only the host announces or withdraws a code, and the shop can watch it" {
  with_server(() => {
    expect send("shop", "ANNOUNCE LIVE 500 limit=5") == "ERR denied"
    expect send("host", "ANNOUNCE LIVE 500 limit=5") == "OK"
    expect send("shop", "WITHDRAW LIVE") == "ERR denied"
    expect send("shop", "CODE LIVE") == "OK usable 0 0 5"
  })
}

test "a code is announced, watched and withdrawn in any session, and changes no revision" {
  with_order(() => {
    send_all("host", [each("EDIT", "CART ann order-2", "RETURN ann order-1 r1")])
    expect send("host", "ANNOUNCE LIVE 500 for=30 limit=5") == "OK"
    expect send("host", "CODE LIVE") == "OK usable 0 0 5"
    wait(30s)
    expect send("host", "CODE LIVE") == "OK expired 0 0 5"
    expect send("host", "WITHDRAW LIVE") == "OK"
    expect send("host", "EDIT") == "ERR in_session"

    restart()
    expect send("host", "CODE LIVE") == "OK withdrawn 0 0 5"
    expect send("host", "EDIT") == "OK 1"
  })
}

test "of an ISSUE and two ANNOUNCEs of one code at once, only one succeeds" {
  with_server(() => {
    requests = ["ISSUE ann X 500", "ANNOUNCE X 500 limit=1", "ANNOUNCE X 700 limit=2"]
    for i in 0..3 { sign_in("host-{i}", "host") }
    replies = simulate(only: [], () => tasks.map_index(3, i => send("host-{i}", requests[i])))
    expect replies.sorted() == ["ERR exists X", "ERR exists X", "OK"]
  })
}

test "any shopper can use a show code until it's sold out, and a return gives nothing back" {
  with_promotions([], () => {
    open_cart("ann", "o1", "lamp", [])
    send_all("host", ["ANNOUNCE LIVE 20% limit=2"])
    send_all("o1", ["APPLY LIVE"])
    expect send("o1", "QUOTE")
      == "item 1 lamp 10000 8000 1:2000\ndiscount 1 coupon LIVE 2000\ncompared 2\nOK 8000"
    expect send("shop", "CODE LIVE") == "OK usable 0 1 1"
    expect send("o1", "COMMIT 8000") == "OK 8000"
    expect send("shop", "CODE LIVE") == "OK usable 1 0 1"

    open_cart("bob", "o2", "lamp", ["LIVE"])
    send_all("o2", ["QUOTE", "COMMIT 8000"])
    send_all("shop", ["RETURN ann o1 r1", "ITEM 1"])
    expect send("shop", "REFUND") == "OK 8000"

    restart()
    expect send("shop", "CODE LIVE") == "OK sold_out 2 0 0"
    open_cart("ann", "o3", "lamp", ["LIVE"])
    expect send("o3", "QUOTE") == lamp_without("LIVE", "spent")
    open_cart("cat", "o4", "lamp", ["LIVE"])
    expect send("o4", "QUOTE") == lamp_without("LIVE", "sold_out")
    expect send("shop", "COUPON ann LIVE") == "order o1\nOK spent 0"
    expect send("shop", "COUPON cat LIVE") == "OK sold_out 1"
  })
}

test "a show code that isn't available gets the first reason that's true" {
  with_promotions([], () => {
    send_all("host", ["ANNOUNCE X 500 limit=1 for=30"])
    open_cart("ann", "o1", "lamp", ["X"])
    send_all("o1", ["QUOTE", "COMMIT 9500", "CART ann again", "ADD lamp 1", "APPLY X"])
    open_cart("bob", "o2", "lamp", ["X"])
    for reason in ["sold_out", "expired", "withdrawn"] {
      if reason == "expired" { wait(30s) }
      if reason == "withdrawn" { send_all("host", ["WITHDRAW X"]) }
      expect send("o1", "QUOTE") == lamp_without("X", "spent")
      expect send("o2", "QUOTE") == lamp_without("X", reason)
      expect send("shop", "COUPON bob X") == "OK {reason} 1"
      expect send("shop", "CODE X") == "OK {reason} 1 0 0"
    }
  })
}

test "a promotion that has a show code's name takes none of its places" {
  with_promotions(["THRESHOLD LIVE 10000 100"], () => {
    send_all("host", ["ANNOUNCE LIVE 500 min=20000 limit=1"])
    open_cart("ann", "o1", "lamp", ["LIVE"])
    send_all("o1", ["QUOTE", "COMMIT 9900"])
    expect send("shop", "CODE LIVE") == "OK usable 0 0 1"
  })
}

test "a withdrawal honors the quotes that are held, and is for good" {
  with_promotions([], () => {
    send_all("host", ["ANNOUNCE OOPS 90% limit=100"])
    for (shopper, id) in [("ann", "o1"), ("bob", "o2")] {
      open_cart(shopper, id, "lamp", ["OOPS"])
      expect quoted_total(id) == "OK 1000"
    }

    send_all("host", ["WITHDRAW OOPS", "WITHDRAW OOPS"])
    expect send("shop", "CODE OOPS") == "OK withdrawn 0 2 98"
    expect send("o1", "COMMIT 1000") == "OK 1000"
    expect send("o2", "QUOTE") == lamp_without("OOPS", "withdrawn")
    expect send("shop", "CODE OOPS") == "OK withdrawn 1 0 99"

    restart()
    expect send("shop", "CODE OOPS") == "OK withdrawn 1 0 99"
    expect send("host", "ANNOUNCE OOPS 90% limit=100") == "ERR exists OOPS"
  })
}

test "whatever fails, a withdrawal that was confirmed is kept" {
  with_last_place_kept(() => {
    reply = simulate(() => send("host", "WITHDRAW LAST"))
    restart()
    expect reply != "OK" or send("shop", "CODE LAST") == "OK withdrawn 0 0 1"
  })
}

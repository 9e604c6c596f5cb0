// Returning items, and the gifts that have to come back with them.
import tasks
import server/scenarios
import ./client { restart, send, send_all, sign_in, wait_if_unanswered }
import ./setups { sample_breakdown, with_lamp_and_pouch, with_order, with_promotions }

with scenarios

// ## Refunds

test "returns refund the recorded prices, and all of them come to the charge" {
  with_order(() => {
    send_all("host", ["EDIT", "END duo", "DELIST serum", "PRODUCT lamp home 1", "PUBLISH"])
    send_all("shop", ["RETURN ann order-1 r1"])
    expect send("shop", "ITEM 3") == "OK 2250"
    expect send("shop", "ITEM 1") == "OK 3377"
    expect send("shop", "ITEM 4") == "OK 3377"
    expect send("shop", "REFUND") == "OK 3377"

    restart()
    expect send("shop", "ORDER ann order-1")
      == "{sample_breakdown}\nreturned 1 r1\nreturned 3 r1\nreturned 4 r1\noffers 1\nOK 7600 3377"
    send_all("shop", ["RETURN ann order-1 r2", "ITEM 2"])
    expect send("shop", "REFUND") == "OK 4223"
    expect send("shop", "ORDER ann order-1").ends_with("OK 7600 7600")
    expect send("shop", "COUPON ann FIVE").ends_with("OK spent 0")
  })
}

test "a return takes only the order's items, and each of them once" {
  with_order(() => {
    expect send("shop", "RETURN bo order-1 r1") == "ERR missing order-1"
    expect send("shop", "ITEM 1") == "ERR no_session"
    send_all("shop", ["RETURN ann order-1 r1"])
    expect send("shop", "REFUND") == "ERR empty"
    expect send("shop", "ITEM 0") == "ERR syntax"
    expect send("shop", "ITEM 5") == "ERR missing 5"
    expect send("shop", "ITEM 1") == "OK 1127"
    expect send("shop", "ITEM 1") == "ERR returned 1"
    expect send("shop", "REFUND") == "OK 1127"

    expect send("shop", "RETURN ann order-1 r1") == "ERR exists r1"
    send_all("shop", ["RETURN ann order-1 r2"])
    expect send("shop", "ITEM 1") == "ERR returned 1"
  })
}

test "of two returns that share an item or an id, one is refunded and the other does nothing" {
  with_order(() => {
    (id, shares_item, refusal) =
      each(("r2", true, "ERR returned 2"), ("r1", false, "ERR exists r1"))
    send_all("shop", ["RETURN ann order-1 gift", "ITEM 4", "REFUND"])
    send_all("shop", ["RETURN ann order-1 r1", "ITEM 1", "ITEM 2"])
    send_all("host", ["RETURN ann order-1 {id}", "ITEM 3"])
    if shares_item { send_all("host", ["ITEM 2"]) }
    replies = simulate(only: [], () => tasks.map(["shop", "host"], name => send(name, "REFUND")))

    [refused, accepted] = replies.sorted() else panic("there are two")
    expect refused == refusal
    expect send("shop", "ORDER ann order-1").ends_with("OK 7600 {accepted.trim_prefix("OK ")}")
  })
}

test "whatever fails, a return that's sent again is refunded exactly once" {
  with_order(() => {
    send_all("shop", ["RETURN ann order-1 r1", "ITEM 1", "ITEM 3", "ITEM 4"])
    reply = simulate(() => send("shop", "REFUND"))
    wait_if_unanswered(reply)

    sign_in("after")
    if send("after", "RETURN ann order-1 r1") == "OK" {
      expect reply != "OK 3377"
      send_all("after", ["ITEM 1", "ITEM 3", "ITEM 4", "REFUND"])
    }

    expect send("after", "ORDER ann order-1").ends_with("OK 7600 3377")
  })
}

// ## Gifts

const pouch_gift = "GIFT thanks 10000 pouch"

test "a gift refunds nothing, and the goods then refund the whole charge" {
  with_promotions([pouch_gift], () => {
    send_all("shop", ["CART ann order-1", "ADD lamp 1", "QUOTE", "COMMIT 10000"])
    send_all("shop", ["RETURN ann order-1 r1", "ITEM 2"])
    expect send("shop", "REFUND") == "OK 0"
    send_all("shop", ["RETURN ann order-1 r2", "ITEM 1"])
    expect send("shop", "REFUND") == "OK 10000"
  })
}

test "a gift has to come back once the kept goods are below the spend that it was given for" {
  with_promotions(["BUNDLE duo 5000 serum cream", "THRESHOLD t 10000 1500", pouch_gift], () => {
    send_all("shop", ["CART ann order-1", "ADD cream 1", "ADD lamp 1", "ADD serum 1"])
    expect send("shop", "QUOTE").starts_with("""
      item 1 cream 2000 1501 1:333 2:166
      item 2 lamp 10000 9000 2:1000
      item 3 serum 4000 2999 1:667 2:334
      item 4 pouch 5000 0 3:5000
      """)
    expect send("shop", "COMMIT 13500") == "OK 13500"

    // The lamp counts as exactly 10000, whatever the threshold took off it.
    send_all("shop", ["RETURN ann order-1 r1", "ITEM 1", "ITEM 3"])
    expect send("shop", "REFUND") == "OK 4500"

    send_all("host", ["EDIT", each("END thanks", "GIFT thanks 0 pouch"), "PUBLISH"])
    restart()
    send_all("shop", ["RETURN ann order-1 r2"])
    expect send("shop", "ITEM 2") == "OK 9000"
    expect send("shop", "REFUND") == "ERR gift 4"
    expect send("shop", "ITEM 4") == "OK 9000"
    expect send("shop", "REFUND") == "OK 9000"
    expect send("shop", "ORDER ann order-1").ends_with("OK 13500 13500")
  })
}

test "kept goods count toward a gift at their list prices less their bundle shares" {
  (spend, reply) = each((3_333, "OK 1667"), (3_334, "ERR gift 3"))
  with_promotions(["BUNDLE duo 5000 serum cream", "GIFT thanks {spend} pouch"], () => {
    send_all("shop", ["CART ann order-1", "ADD cream 1", "ADD serum 1", "QUOTE", "COMMIT 5000"])
    send_all("shop", ["RETURN ann order-1 r1", "ITEM 1"])
    expect send("shop", "REFUND") == reply
  })
}

test "a return is refused for its id or for a returned item before it's refused for a gift" {
  with_lamp_and_pouch(() => {
    send_all("host", ["EDIT", "GIFT thanks 20000 pouch", "PUBLISH"])
    send_all("shop", ["CART ann o1", "ADD lamp 3", "QUOTE", "COMMIT 30000"])
    for connection in ["a", "b", "c", "d"] { sign_in(connection) }
    send_all("a", ["RETURN ann o1 r1", "ITEM 1"])
    send_all("b", ["RETURN ann o1 r1", "ITEM 2"])
    send_all("c", ["RETURN ann o1 r2", "ITEM 1", "ITEM 2"])
    send_all("d", ["RETURN ann o1 r3", "ITEM 2"])
    expect ["a", "b", "c", "d"].map(connection => send(connection, "REFUND"))
      == ["OK 10000", "ERR exists r1", "ERR returned 1", "ERR gift 4"]
    expect send("shop", "ORDER ann o1").ends_with("OK 30000 10000")
  })
}

// Either return would leave enough for the gift, but the two together wouldn't.
fn with_two_open_returns(scene: fn()) {
  with_promotions([pouch_gift], () => {
    send_all("shop", ["CART ann order-1", "ADD cream 1", "ADD serum 3", "QUOTE", "COMMIT 14000"])
    send_all("shop", ["RETURN ann order-1 r1", "ITEM 1"])
    send_all("host", ["RETURN ann order-1 r2", "ITEM 2"])
    scene()
  })
}

test "a return is judged on the goods that are kept when it's refunded" {
  with_two_open_returns(() => {
    expect send("shop", "REFUND") == "OK 2000"
    expect send("host", "REFUND") == "ERR gift 5"
    expect send("shop", "ORDER ann order-1").ends_with("OK 14000 2000")
  })
}

test "two returns that are refunded at once can't leave a gift without its goods" {
  with_two_open_returns(() => {
    replies = simulate(only: [], () => tasks.map(["shop", "host"], name => send(name, "REFUND")))
    expect replies is ["OK 2000", "ERR gift 5"] | ["ERR gift 5", "OK 4000"]
  })
}

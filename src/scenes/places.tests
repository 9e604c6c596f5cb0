// The places of show codes that held quotes keep.
import tasks
import server/scenarios { close, set_disk_fault, wait, write_bytes }
import ./client {
  lamp_without, open_cart, quoted_total, restart, send, send_all, send_behind, send_patiently,
  wait_if_unanswered,
}
import ./setups { with_last_place_kept, with_promotions }

with scenarios

// ## Keeping and freeing

test "a held quote keeps its place until its cart changes or ends, or its hold runs out" {
  with_last_place_kept(() => {
    expect send("o2", "QUOTE") == lamp_without("LAST", "held")
    expect send("shop", "CODE LAST") == "OK usable 0 1 0"
    wait(30s)
    expect quoted_total("o1") == "OK 9000"
    expect send("o1", "ADD nothing 1") == "ERR missing nothing"
    wait(58s)
    expect quoted_total("o2") == "OK 10000"

    ending = each("ADD cream 1", "REMOVE lamp", "UNAPPLY LAST", "ABORT", "BYE", "drop", "silence")
    match ending {
      "drop" => close("o1")
      "silence" => wait(2s)
      else => _ = send("o1", ending)
    }

    expect send("shop", "CODE LAST") == "OK usable 0 0 1"
    expect quoted_total("o2") == "OK 9000"
    if ending == "silence" { expect send("o1", "COMMIT 9000") == "ERR expired quote" }
    expect send("o2", "COMMIT 9000") == "OK 9000"
  })
}

test "a show code is one of a cart's 8 coupons, and adding another frees its place" {
  with_last_place_kept(() => {
    for i in 0..8 {
      send_all("host", ["ISSUE ann C{i} 1"])
      expect send("o1", "APPLY C{i}") == if i < 7 { "OK" } else { "ERR too_many" }
      expect send("shop", "CODE LAST") == "OK usable 0 0 1"
    }
  })
}

test "a restart frees the places that were kept" {
  with_last_place_kept(() => {
    send_all("host", ["ISSUE ann LATER 1"])
    restart()
    expect send("shop", "CODE LAST") == "OK usable 0 0 1"
  })
}

test "a show code that a quote leaves out keeps nothing" {
  with_promotions([], () => {
    send_all("host", ["ANNOUNCE SHOW 1500 group=g limit=1"])
    send_all("host", ["ISSUE ann MINE 20% group=g", "ISSUE ann FIVE 500"])
    open_cart("ann", "o1", "lamp", ["SHOW", "MINE", "FIVE"])
    expect send("o1", "QUOTE").ends_with("skipped SHOW outdone 8000 FIVE SHOW\ncompared 6\nOK 7500")
    expect send("shop", "CODE SHOW") == "OK usable 0 0 1"

    send_all("o1", ["REMOVE lamp", "ADD serum 1"])
    quote = send("o1", "QUOTE")
    expect quote.starts_with("item 1 serum 4000 2000 1:500 2:1500\n")
    expect quote.contains("skipped MINE outdone 2700 MINE FIVE\n")
    expect send("shop", "CODE SHOW") == "OK usable 0 1 0"
  })
}

test "a held quote keeps one of its shopper's uses" {
  with_promotions([], () => {
    send_all("host", ["ANNOUNCE TWO 500 limit=10 uses=2"])
    for id in ["o1", "o2", "o3"] { open_cart("ann", id, "cream", ["TWO"]) }
    for id in ["o1", "o2"] { expect quoted_total(id) == "OK 1500" }
    expect send("o3", "QUOTE").ends_with("skipped TWO held\ncompared 1\nOK 2000")
    expect send("shop", "CODE TWO") == "OK usable 0 2 8"
    expect send("shop", "COUPON ann TWO") == "OK usable 2"

    for id in ["o1", "o2"] { expect send(id, "COMMIT 1500") == "OK 1500" }
    expect send("o3", "QUOTE").ends_with("skipped TWO spent\ncompared 1\nOK 2000")
    expect send("shop", "CODE TWO") == "OK usable 2 0 8"
  })
}

test "a commit that's rejected keeps its place" {
  with_promotions([], () => {
    send_all("host", ["ANNOUNCE LAST 1000 limit=1", "ISSUE ann ONCE 500"])
    open_cart("ann", "o1", "lamp", ["LAST", "ONCE"])
    expect quoted_total("o1") == "OK 8500"
    open_cart("ann", "o2", "lamp", ["ONCE"])
    send_all("o2", ["QUOTE", "COMMIT 9500"])
    expect send("o1", "COMMIT 8500") == "ERR spent ONCE"
    expect send("shop", "CODE LAST") == "OK usable 0 1 0"

    send_all("o1", ["QUOTE", "COMMIT 9000"])
    expect send("shop", "CODE LAST") == "OK sold_out 1 0 0"
  })
}

// ## Races

test "in a rush, just as many carts as fit are shown the price, and all of them can pay" {
  with_promotions([], () => {
    (options, is_one_shopper, code) =
      each(("limit=2", false, "OK sold_out 2 0 0"), ("limit=9 uses=2", true, "OK usable 2 0 7"))
    send_all("host", ["ANNOUNCE RUSH 1000 {options}"])
    carts = ["a", "b", "c", "d"]
    for cart in carts {
      open_cart(if is_one_shopper { "ann" } else { cart }, cart, "lamp", ["RUSH"])
    }

    quotes = simulate(only: [], () => tasks.map(carts, cart => {
      quote = send(cart, "QUOTE")
      total = if quote.ends_with("OK 9000") { 9_000 } else { 10_000 }
      expect send(cart, "COMMIT {total}") == "OK {total}"
      quote
    }))

    expect quotes.count(quote => quote.ends_with("OK 9000")) == 2
    expect send("shop", "CODE RUSH") == code
  })
}

test "a code that one quote leaves out is never in the way of another that's made at once" {
  with_promotions([], () => {
    send_all("host", ["ANNOUNCE LAST 1000 limit=1", "ISSUE ann MINE 2000 solo"])
    open_cart("ann", "o1", "lamp", ["LAST", "MINE"])
    open_cart("bob", "o2", "lamp", ["LAST"])
    totals = simulate(only: [], () => tasks.map(["o1", "o2"], cart => quoted_total(cart)))
    expect totals == ["OK 8000", "OK 9000"]
  })
}

// ## A slow or failing disk

test "a place isn't given away while its order is being saved, though the hold runs out" {
  with_last_place_kept(() => {
    wait(58s)
    set_disk_fault(:slow(5s))
    expect write_bytes("o1", "COMMIT 9000\n", 3s).bytes().is_empty()
    if each(false, true) { close("o1") }
    expect send("o2", "QUOTE") == lamp_without("LAST", "sold_out")
    expect send("shop", "CODE LAST") == "OK sold_out 1 0 0"
  })
}

test "a connection that drops before its quote is sent frees the place" {
  with_last_place_kept(() => {
    send_all("o1", ["ABORT"])
    set_disk_fault(:slow(2s))
    send_behind("host", "ISSUE ann SLOW 1")
    send_behind("o2", "QUOTE")
    close("o2")
    wait(3s)
    expect send("shop", "CODE LAST") == "OK usable 0 0 1"
  })
}

test "places are kept and freed while the disk is full, and a commit that it refuses keeps one" {
  with_last_place_kept(() => {
    set_disk_fault(:full)
    expect send("o1", "COMMIT 9000") == "ERR unavailable"
    expect quoted_total("o2") == "OK 10000"
    send_all("o1", ["ABORT"])
    expect quoted_total("o2") == "OK 9000"
  })
}

test "a cart can change while the disk is failing, and its next request frees the place" {
  with_last_place_kept(() => {
    set_disk_fault(:error)
    expect send("host", "ISSUE ann LOST 1") == "ERR unsure"
    expect send("o1", "ADD cream 1") == "OK"
    expect send("shop", "CODE LAST") == "OK usable 0 1 0"

    set_disk_fault(:ok)
    wait(5s)
    send_all("o1", ["ADD cream 1"])
    expect quoted_total("o2") == "OK 9000"
  })
}

test "whatever fails, the last place goes to one order, and a confirmed one keeps it" {
  with_last_place_kept(() => {
    replies = simulate(() => tasks.map(["o1", "o2"], cart => {
      if cart == "o2" { _ = send(cart, "QUOTE") }
      send(cart, "COMMIT 9000")
    }))

    for reply in replies { wait_if_unanswered(reply) }
    restart()
    is_saved = ["ann o1", "bob o2"].map(it => send("shop", "ORDER {it}").ends_with("OK 9000 0"))
    for i, reply in replies { expect is_saved[i] or reply != "OK 9000" }

    // Bob can get the place only if a failure has ended Ann's connection, with nothing saved.
    expect not is_saved[1] or (not is_saved[0] and replies[0] is "" | "ERR unsure")
    expect send("shop", "CODE LAST")
      == if is_saved.has(true) { "OK sold_out 1 0 0" } else { "OK usable 0 0 1" }
    expect send("shop", "COUPON ann LAST")
      == if is_saved[0] { "order o1\nOK spent 0" } else { "OK usable 1" }
  })
}

test "a quote whose hold is over before it can be sent is refused, and keeps no place" {
  with_promotions([], () => {
    (sync, reply, places) = each((70s, "ERR unavailable", "0 5"), (25s, "OK 9000", "1 4"))
    send_all("host", ["ANNOUNCE ONE 1000 limit=5"])
    open_cart("ann", "o1", "lamp", ["ONE"])
    set_disk_fault(:slow(sync))
    send_behind("host", "ISSUE bob X 1")
    expect send_patiently("o1", "QUOTE") == reply
    expect send_patiently("shop", "CODE ONE") == "OK usable 0 {places}"

    set_disk_fault(:ok)
    expect send_patiently("o1", "QUOTE") == "OK 9000"
    expect send("o1", "COMMIT 9000") == "OK 9000"
  })
}

type Seconds = Int where 0 <= it <= 100

// Each of these makes a quote wait for the disk.
type PlaceChange = takes | renews | frees | is_overtaken

test "however long the disk stalls, a quote that arrives can be bought" (
  stall_before: Seconds,
  stall_after: Seconds,
  change: PlaceChange,
) {
  with_promotions([], () => {
    send_all("host", ["ANNOUNCE ONE 1000 limit=5 for={if change is :frees { 130 } else { 999 }}"])
    open_cart("ann", "o1", "lamp", ["ONE"])

    // The store syncs files of its own after a minute, which would stop the scene's client too.
    wait(2m)
    if change is :renews | :frees { send_all("o1", ["QUOTE"]) }
    wait(10s)

    set_disk_fault(:slow(30s))
    send_behind("host", if change is :is_overtaken { "WITHDRAW ONE" } else { "ISSUE bob X 1" })
    wait(1s * stall_before)
    asked = Clock.monotonic()
    (reply, _) = tasks.all(
      () => send_patiently("o1", "QUOTE"),
      () => {
        _ = tasks.sleep(1s * stall_after)
        set_disk_fault(:ok)
      },
    )

    if Clock.monotonic() - asked >= 60s and change is not :is_overtaken {
      expect reply == "ERR unavailable" and send("shop", "CODE ONE").ends_with(" 0 0 5")
    } else {
      total = if change is :takes | :renews { 9_000 } else { 10_000 }
      expect reply == "OK {total}" and send("o1", "COMMIT {total}") == reply
    }
  })
}

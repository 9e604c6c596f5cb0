// These tests run the real main on a simulated network, disk and clock.
import json
import random
import tasks
import server/scenarios { close, run_command, set_disk_fault, start, wait }
import ./model
import ./scenes/client {
  buy_lamp, lamp_without, open_cart, open_cart_on, quoted_total, restart, send, send_all,
  send_behind, sign_in, wait_if_unanswered,
}
import ./scenes/setups {
  with_last_place_kept, with_order, with_promotions, with_three_places_taken,
}
import ./shop_model { Exchange, Shop }

with scenarios

const tokens = "TOKENS=host:host-0123456789abcdef,shop:shop-0123456789abcdef"

// Starts the server, with connections named "host" and "shop" that have signed in.
pub fn with_server(scene: fn()) {
  scenarios.run(main, settings: [tokens, "--listen", "127.0.0.1:8090"], () => {
    sign_in("host", "host")
    sign_in("shop")
    scene()
  })
}

// The same, but the server's data folder begins with these files.
fn with_saved_data(files: [(Str, [u8])], scene: fn()) {
  scenarios.run(main, autostart: false, settings: [tokens], () => {
    for (name, contents) in files { scenarios.write_file("data/{name}", contents) }
    start(["--listen", "127.0.0.1:8090"])
    sign_in("host", "host")
    sign_in("shop")
    scene()
  })
}

// ## Connections

test "a token for a role that doesn't exist stops the server from starting" {
  scenarios.run(main, autostart: false, settings: ["TOKENS=admin:0123456789abcdef"], () => {
    expect run_command("--listen 127.0.0.1:8090").exit_code == 2
  })
}

test "a token under 16 bytes stops the server from starting, and isn't shown" {
  short = each("~", "fifteen-bytes-1")
  setting = "TOKENS=host:host-0123456789abcdef,shop:{short}"
  scenarios.run(main, autostart: false, settings: [setting], () => {
    process = scenarios.start_command("--listen 127.0.0.1:8090")
    expect process.wait_for_exit(10s) == 2
    expect process.stderr().contains("16 bytes")
    expect not (process.stdout() + process.stderr()).contains(short)
  })
}

// Each form that TOKENS can take, with the token before or after a long one.
fn token_settings(token: Str) -> List<Text> {
  long = "long-0123456789abcdef"
  escaped = token.chars.map(c => "\\u{Int(c).hex(4)}").join("")
  [
    "host:{token}",
    "host:{token},shop:{long}",
    "host:{long},shop:{token}",
    "host:{long},host:{token}",
    json.object().put(token, "host").put(long, "shop").finish(),
    " \{ \"{long}\": \"host\", \"{escaped}\": \"shop\" } ",
  ]
}

test "however TOKENS is written, the server starts just if every token has 16 bytes" {
  token = each("a", ":", "é") + "a".repeat(each(0, 13, 14, 15))
  setting = token_settings(token)[each(0..6)]
  scenarios.run(main, autostart: false, settings: ["TOKENS={setting}"], () => {
    if token.size < 16 {
      expect scenarios.start_command("--listen 127.0.0.1:8090").wait_for_exit(10s) == 2
    } else {
      start(["--listen", "127.0.0.1:8090"])
      expect send("client", "AUTH {token}") is "OK host" | "OK shop"
    }
  })
}

// ## Gifts

// A server wrote these files when a gift still took a share of the charge. Don't make them again.
const old_data: [(Str, [u8])] = embed "../test/old_data/"

test "an order that was saved with a share on its gift keeps its breakdown and its refunds" {
  with_saved_data(old_data, () => {
    expect send("shop", "ORDER ann old") == """
      item 1 lamp 10000 6667 1:3333
      item 2 pouch 5000 3333 1:1667
      discount 1 gift thanks 5000
      offers 1
      OK 10000 0
      """

    (item, reply) = each((1, "OK 6667"), (2, "OK 3333"))
    send_all("shop", ["RETURN ann old r1", "ITEM {item}"])
    expect send("shop", "REFUND") == reply
  })
}

// ## Show codes

// A server wrote these files before there were show codes. Don't make them again.
const old_coupons: [(Str, [u8])] = embed "../test/old_coupons/"

test "a code means one thing, even if it was issued before there were show codes" {
  with_saved_data(old_coupons, () => {
    expect send("host", "COUPON bob USED") == "order o1\nOK spent 0"
    expect send("host", "ANNOUNCE USED 500 limit=5") == "ERR exists USED"
    expect send("host", "ANNOUNCE VIP 500 limit=5") == "ERR exists VIP"
    expect send("host", "WITHDRAW VIP") == "ERR missing VIP"
    expect send("host", "CODE VIP") == "ERR missing VIP"
    expect send("host", "ISSUE bob VIP 700") == "OK"

    expect send("host", "ANNOUNCE LIVE 500 limit=1000000") == "OK"
    expect send("host", "ISSUE bob LIVE 500") == "ERR exists LIVE"
    expect send("host", "ANNOUNCE LIVE 500 limit=1") == "ERR exists LIVE"
  })
}

// ## Changing a limit

test "a sold-out code that gets more places is usable again, but not by those who spent it" {
  with_promotions([], () => {
    send_all("host", ["ANNOUNCE LIVE 20% limit=1"])
    buy_lamp("ann", "o1", "LIVE", 8_000)
    open_cart("bob", "o2", "lamp", ["LIVE"])
    expect send("o2", "QUOTE") == lamp_without("LIVE", "sold_out")

    for _ in 0..2 { expect send("host", "LIMIT LIVE 3") == "OK" }
    expect send("shop", "CODE LIVE") == "OK usable 1 0 2"
    expect quoted_total("o2") == "OK 8000"
    expect send("o2", "COMMIT 8000") == "OK 8000"
    expect send("shop", "CODE LIVE") == "OK usable 2 0 1"
    open_cart("ann", "o3", "lamp", ["LIVE"])
    expect send("o3", "QUOTE") == lamp_without("LIVE", "spent")
  })
}

test "a lower limit is kept through a restart, and the code sells out at it" {
  with_promotions([], () => {
    send_all("host", ["ANNOUNCE LIVE 20% limit=500"])
    buy_lamp("ann", "o1", "LIVE", 8_000)
    expect send("host", "LIMIT LIVE 2") == "OK"

    restart()
    expect send("shop", "CODE LIVE") == "OK usable 1 0 1"
    buy_lamp("bob", "o2", "LIVE", 8_000)
    expect send("shop", "CODE LIVE") == "OK sold_out 2 0 0"
    open_cart("cat", "o3", "lamp", ["LIVE"])
    expect send("o3", "QUOTE") == lamp_without("LIVE", "sold_out")
  })
}

test "a cart gets a new place at its next quote, and not before" {
  with_last_place_kept(() => {
    expect send("o2", "QUOTE") == lamp_without("LAST", "held")
    expect send("host", "LIMIT LAST 2") == "OK"
    expect send("shop", "CODE LAST") == "OK usable 0 1 1"
    expect send("o2", "COMMIT 9000") == "ERR mismatch"
    expect quoted_total("o2") == "OK 9000"
    for cart in ["o1", "o2"] { expect send(cart, "COMMIT 9000") == "OK 9000" }
    expect send("shop", "CODE LAST") == "OK sold_out 2 0 0"
  })
}

test "a withdrawn or expired code stays so when its limit changes" {
  with_promotions([], () => {
    send_all("host", ["ANNOUNCE OOPS 90% limit=100", "WITHDRAW OOPS", "LIMIT OOPS 200"])
    expect send("shop", "CODE OOPS") == "OK withdrawn 0 0 200"
    open_cart("ann", "o1", "lamp", ["OOPS"])
    expect send("o1", "QUOTE") == lamp_without("OOPS", "withdrawn")

    send_all("host", ["ANNOUNCE SOON 500 limit=5 for=1"])
    wait(2s)
    expect send("host", "LIMIT SOON 9") == "OK"
    expect send("shop", "CODE SOON") == "OK expired 0 0 9"
  })
}

test "only the host sets a limit, in any session, and only a show code's" {
  with_order(() => {
    send_all("host", ["ANNOUNCE LIVE 500 limit=5", "ISSUE ann MINE 500"])
    for code in ["MINE", "VIP", "duo", "NOTHING"] {
      expect send("host", "LIMIT {code} 5") == "ERR missing {code}"
    }

    for request in ["LIMIT LIVE", "LIMIT LIVE 0", "LIMIT LIVE 1000001"] {
      expect send("host", request) == "ERR syntax"
    }

    expect send("shop", "LIMIT LIVE 9") == "ERR denied"
    expect send("shop", "CODE LIVE") == "OK usable 0 0 5"

    offers = send("shop", "OFFERS")
    send_all("host", [each("EDIT", "CART ann order-2", "RETURN ann order-1 r1")])
    expect send("host", "LIMIT LIVE 1000000") == "OK"
    expect send("host", "EDIT") == "ERR in_session"
    expect send("host", "ABORT") == "OK"
    expect send("shop", "CODE LIVE") == "OK usable 0 0 1000000"
    expect send("shop", "OFFERS") == offers
  })
}

test "a limit goes down to the places that are ordered or held, and no further" {
  with_three_places_taken(() => {
    state = each("usable", "withdrawn")
    if state == "withdrawn" { send_all("host", ["WITHDRAW LIVE"]) }
    for limit in [1, 2] {
      expect send("host", "LIMIT LIVE {limit}") == "ERR in_use LIVE"
    }

    expect send("shop", "CODE LIVE") == "OK {state} 2 1 2"

    expect send("host", "LIMIT LIVE 3") == "OK"
    expect send("shop", "CODE LIVE") == "OK {state} 2 1 0"
    expect send("o3", "COMMIT 8000") == "OK 8000"
    expect send("host", "LIMIT LIVE 3") == "OK"
  })
}

test "a cart keeps its place under a lower limit when it's quoted again, and others get none" {
  with_three_places_taken(() => {
    send_all("host", ["LIMIT LIVE 3"])
    open_cart("dan", "o4", "lamp", ["LIVE"])
    expect quoted_total("o3") == "OK 8000"
    expect send("o4", "QUOTE") == lamp_without("LIVE", "held")
  })
}

test "a hold that has run out doesn't stand in the way of a lower limit" {
  with_three_places_taken(() => {
    wait(60s)
    expect send("host", "LIMIT LIVE 2") == "OK"
    expect send("shop", "CODE LIVE") == "OK sold_out 2 0 0"
    expect send("o3", "COMMIT 8000") == "ERR expired quote"
    expect send("o3", "QUOTE") == lamp_without("LIVE", "sold_out")
  })
}

test "a limit that's lowered in a rush is refused or kept to, and every quote can be paid" {
  with_promotions([], () => {
    send_all("host", ["ANNOUNCE RUSH 1000 limit=3"])
    carts = ["a", "b", "c"]
    for cart in carts { open_cart(cart, cart, "lamp", ["RUSH"]) }
    replies = simulate(only: [], () => tasks.map(["a", "b", "host", "c"], client => {
      if client == "host" { return send(client, "LIMIT RUSH 1") }
      total = quoted_total(client)
      expect send(client, "COMMIT {total.trim_prefix("OK ")}") == total
      total
    }))

    expect replies[2] is "OK" | "ERR in_use RUSH"
    limit = if replies[2] == "OK" { 1 } else { 3 }
    expect replies.count(reply => reply == "OK 9000") == limit
    expect send("shop", "CODE RUSH") == "OK sold_out {limit} 0 0"
  })
}

test "a quote that's made while a lower limit is being saved gets no place beyond it" {
  with_last_place_kept(() => {
    send_all("host", ["LIMIT LAST 2"])
    set_disk_fault(:slow(2s))
    send_behind("host", "LIMIT LAST 1")
    expect send("o2", "QUOTE") == lamp_without("LAST", "held")
    expect send("shop", "CODE LAST") == "OK usable 0 1 0"
  })
}

test "a lower limit leaves room for an order that's being saved, though its hold runs out" {
  with_three_places_taken(() => {
    // The store syncs files of its own after a minute, so the hold is moved past that.
    wait(20s)
    expect quoted_total("o3") == "OK 8000"
    wait(58s)
    set_disk_fault(:slow(5s))
    send_behind("o3", "COMMIT 8000")
    wait(3s)
    expect send("shop", "CODE LIVE") == "OK usable 2 0 3"
    expect send("host", "LIMIT LIVE 2") == "ERR in_use LIVE"
    expect send("shop", "CODE LIVE") == "OK usable 3 0 2"
  })
}

test "of a withdrawal, a commit and two limits at once, none undoes another's work" {
  with_three_places_taken(() => {
    for host in ["second", "third"] { sign_in(host, "host") }
    requests = [
      ("host", "LIMIT LIVE 4"),
      ("second", "WITHDRAW LIVE"),
      ("o3", "COMMIT 8000"),
      ("third", "LIMIT LIVE 9"),
    ]
    replies =
      simulate(only: [], () => tasks.map(requests, ((name, request)) => send(name, request)))
    expect replies == ["OK", "OK", "OK 8000", "OK"]
    expect send("shop", "CODE LIVE") is "OK withdrawn 3 0 1" | "OK withdrawn 3 0 6"
  })
}

test "whatever fails, a limit that was confirmed is kept, and one that was refused isn't" {
  with_three_places_taken(() => {
    limit = each(3, 9)
    reply = simulate(() => send("host", "LIMIT LIVE {limit}"))
    wait_if_unanswered(reply)

    restart()
    (changed, unchanged) = ("OK usable 2 0 {limit - 2}", "OK usable 2 0 3")
    code = send("shop", "CODE LIVE")
    match reply {
      "OK" => expect code == changed
      "ERR unavailable" => expect code == unchanged
      else => expect reply is "" | "ERR unsure" and [changed, unchanged].has(code)
    }

    expect send("host", "LIMIT LIVE {limit}") == "OK"
    expect send("shop", "CODE LIVE") == changed
  })
}

test "whatever fails, an order takes a new place only if the higher limit is saved too" {
  with_last_place_kept(() => {
    send_all("o1", ["COMMIT 9000"])
    replies = simulate(() => tasks.map(["host", "o2"], client => {
      if client == "host" { return send(client, "LIMIT LAST 2") }
      _ = send(client, "QUOTE")
      send(client, "COMMIT 9000")
    }))

    for reply in replies { wait_if_unanswered(reply) }
    restart()
    code = send("shop", "CODE LAST")
    if send("shop", "ORDER bob o2").ends_with("OK 9000 0") {
      expect code == "OK sold_out 2 0 0"
    } else {
      expect replies[1] != "OK 9000"
      expect code == "OK usable 1 0 1" or (code == "OK sold_out 1 0 0" and replies[0] != "OK")
    }
  })
}

// A server wrote these files before a limit could change. Don't make them again.
const old_show_codes: [(Str, [u8])] = embed "../test/old_show_codes/"

test "a show code that was saved before limits could change gets a new one" {
  with_saved_data(old_show_codes, () => {
    expect send("host", "CODE LIVE") == "OK sold_out 1 0 0"
    send_all("host", ["LIMIT LIVE 3", "LIMIT OOPS 1"])
    buy_lamp("bob", "o2", "LIVE", 8_000)
    expect send("host", "CODE LIVE") == "OK usable 2 0 1"
    expect send("host", "CODE OOPS") == "OK withdrawn 0 0 1"
    expect send("host", "COUPON ann LIVE") == "order o1\nOK spent 0"
  })
}

// ## Retries

// The carts "first" and "retry" are both for Ann's order o1, and the first has been quoted with
// ONE.
fn with_retry(options: Str, scene: fn()) {
  with_promotions([], () => {
    send_all("host", ["ANNOUNCE ONE 1000 {options}"])
    for cart in ["first", "retry"] { open_cart_on(cart, "ann", "o1", "lamp", ["ONE"]) }
    expect quoted_total("first") == "OK 9000"
    scene()
  })
}

test "a retry gets the show code that its first try holds" {
  with_retry("limit=5", () => {
    expect quoted_total("retry") == "OK 9000"
    expect send("shop", "CODE ONE") == "OK usable 0 1 4"
  })
}

test "two carts of one purchase share a place, and the first to commit takes it" {
  with_retry("limit=1", () => {
    expect quoted_total("retry") == "OK 9000"
    expect send("shop", "CODE ONE") == "OK usable 0 1 0"
    expect send("host", "LIMIT ONE 1") == "OK"
    for (shopper, id) in [("bob", "o1"), ("ann", "o2")] {
      open_cart(shopper, id, "lamp", ["ONE"])
      expect send(id, "QUOTE") == lamp_without("ONE", "held")
    }

    expect send("retry", "COMMIT 9000") == "OK 9000"
    expect send("shop", "CODE ONE") == "OK sold_out 1 0 0"
    expect send("first", "COMMIT 9000") == "ERR exists o1"
  })
}

test "a shared place is kept until both carts have let go of it" {
  with_retry("limit=1", () => {
    expect quoted_total("retry") == "OK 9000"
    (leaving, staying) = each(("first", "retry"), ("retry", "first"))
    ending = each("ABORT", "UNAPPLY ONE", "drop")
    if ending == "drop" { close(leaving) } else { send_all(leaving, [ending]) }
    expect send("shop", "CODE ONE") == "OK usable 0 1 0"
    open_cart("bob", "o2", "lamp", ["ONE"])
    expect send("o2", "QUOTE") == lamp_without("ONE", "held")

    (request, reply, code) =
      each(("COMMIT 9000", "OK 9000", "OK sold_out 1 0 0"), ("ABORT", "OK", "OK usable 0 0 1"))
    expect send(staying, request) == reply
    expect send("shop", "CODE ONE") == code
  })
}

test "each cart of a purchase has its own hold" {
  with_retry("limit=1", () => {
    wait(40s)
    expect quoted_total("retry") == "OK 9000"
    wait(30s)
    expect send("shop", "CODE ONE") == "OK usable 0 1 0"
    expect send("first", "COMMIT 9000") == "ERR expired quote"
    (request, reply, code) =
      each(("COMMIT 9000", "OK 9000", "OK sold_out 1 0 0"), ("ABORT", "OK", "OK usable 0 0 1"))
    expect send("retry", request) == reply
    expect send("shop", "CODE ONE") == code
  })
}

test "a retry leaves out a code that was withdrawn or has expired, and the first try keeps it" {
  with_retry("limit=1 for=30", () => {
    reason = each("withdrawn", "expired")
    if reason == "withdrawn" { send_all("host", ["WITHDRAW ONE"]) } else { wait(30s) }
    expect send("retry", "QUOTE") == lamp_without("ONE", reason)
    expect send("shop", "CODE ONE") == "OK {reason} 0 1 0"
    expect send("first", "COMMIT 9000") == "OK 9000"
  })
}

test "a retry that's quoted after its order has taken the place keeps no second one" {
  with_retry("limit=5 uses=2", () => {
    set_disk_fault(:slow(2s))
    send_behind("first", "COMMIT 9000")
    if each(true, false) { wait(5s) }
    expect quoted_total("retry") == "OK 9000"
    expect send("shop", "CODE ONE") == "OK usable 1 0 4"
    expect send("retry", "COMMIT 9000") == "ERR exists o1"
  })
}

test "a cart that's quoted after its purchase's order leaves out a code that the order used up" {
  with_retry("limit=5", () => {
    expect send("first", "COMMIT 9000") == "OK 9000"
    expect send("retry", "QUOTE") == lamp_without("ONE", "spent")
    expect send("retry", "COMMIT 10000") == "ERR exists o1"
    expect send("shop", "CODE ONE") == "OK usable 1 0 4"
    expect send("shop", "ORDER ann o1").ends_with("OK 9000 0")
  })
}

test "a first try keeps its place when a retry without the code gets the order" {
  with_retry("limit=1", () => {
    send_all("retry", ["UNAPPLY ONE"])
    expect quoted_total("retry") == "OK 10000"
    expect send("retry", "COMMIT 10000") == "OK 10000"
    expect send("shop", "CODE ONE") == "OK usable 0 1 0"
    expect send("first", "COMMIT 9000") == "ERR exists o1"
    expect send("shop", "CODE ONE") == "OK usable 0 1 0"

    send_all("first", ["ABORT"])
    expect send("shop", "CODE ONE") == "OK usable 0 0 1"
    expect send("shop", "COUPON ann ONE") == "OK usable 1"
  })
}

test "in a rush of retries, no purchase loses a code to itself or takes two places" {
  with_promotions([], () => {
    (options, code) = each(("limit=1", "OK sold_out 1 0 0"), ("limit=2 uses=2", "OK usable 1 0 1"))
    send_all("host", ["ANNOUNCE ONE 1000 {options}"])
    carts = ["a", "b", "c"]
    for cart in carts { open_cart_on(cart, "ann", "o1", "lamp", ["ONE"]) }
    replies = simulate(only: [], () => tasks.map(carts, cart => {
      send(cart, "COMMIT {quoted_total(cart).trim_prefix("OK ")}")
    }))

    expect replies.sorted() == ["ERR exists o1", "ERR exists o1", "OK 9000"]
    expect send("shop", "CODE ONE") == code
  })
}

// ## The whole shop, against src/shop_model.tests

// Returns each request's command, followed by the last line of its reply and then the whole of it.
//
// The model's clock moves only by the waits, which are multiples of 40 s. The requests take less
// than 20 s in all, so the two clocks agree on what has run out.
fn run_drawn_show(seed: u64, has_show_codes: Bool) -> List<Text> {
  clients: List<Text> = ["a", "b", "c"]
  var rng = random.new(seed), shop = Shop {}, endings = List<Text>()
  with_server(() => {
    for client in clients { sign_in(client) }
    send_all("host", (shop.publish(edit rng) + shop.issue_coupons(edit rng)).map(it => it[..]))
    if has_show_codes {
      send_all("host", shop.announce_codes(edit rng).map(it => it[..]))
    }

    while endings.size < 120 {
      match rng.below(60) {
        0 | 1 => send_all("host", shop.publish(edit rng).map(it => it[..]))
        2 | 3 => endings += check_replies(shop.send_back(edit rng))
        4 | 5 => endings += check_replies(shop.rush())
        6..=8 if shop.now < Moment.epoch() + 10m => {
          span = model.pick(edit rng, [40s, 80s, 280s])
          wait(span)
          shop.now += span
        }
        9 | 10 if has_show_codes => endings += check_replies(shop.watch_codes())
        11 if has_show_codes and endings.size > 60 => send_all("host", [shop.withdraw(edit rng)])
        12..=14 if has_show_codes => endings += check_replies([shop.set_limit(edit rng)])
        else => endings += check_replies([shop.shop(model.pick(edit rng, clients), edit rng)])
      }
    }

    restart()
    shop.baskets.clear()
    for it in shop.audit() { expect send("shop", it.request) == it.reply }
  })

  endings
}

fn check_replies(exchanges: [Exchange]) -> List<Text> {
  for it in exchanges { expect send(it.connection, it.request) == it.reply }
  exchanges.map(
    it => "{it.request.cut(' ').0} {it.reply.cut_last('\n').1 else it.reply}\n{it.reply}"
  )
}

test "carts that overlap get the model's replies, and leave its orders and coupons" (seed: u64) {
  _ = run_drawn_show(seed, false)
}

test "carts that share show codes get the model's replies, and leave its places" (seed: u64) {
  _ = run_drawn_show(seed, true)
}

test "the drawn shows reach each way for a commit or a return to end" {
  endings = List.filled_by(20, seed => run_drawn_show(u64(seed), false)).flat_map(it => it)
  wanted = [
    "COMMIT OK",
    "COMMIT ERR spent",
    "COMMIT ERR exists",
    "COMMIT ERR no_quote",
    "COMMIT ERR expired",
    "QUOTE ERR expired",
    "ADD ERR expired",
    "REFUND OK",
    "REFUND ERR gift",
    "ITEM ERR returned",
  ]
  expect wanted.filter(ending => endings.count(it => it.starts_with(ending)) < 3) == []
}

test "the drawn shows reach each reason why a show code isn't available, and each reply to LIMIT" {
  endings = List.filled_by(40, seed => run_drawn_show(u64(seed), true)).flat_map(it => it)
  reasons = ["X spent", "X withdrawn", "X expired", "X sold_out", "X held"]
  expect reasons.filter(reason => endings.count(it => it.contains("skipped {reason}")) < 3) == []
  wanted = ["LIMIT OK", "LIMIT ERR in_use"]
  expect wanted.filter(ending => endings.count(it => it.starts_with(ending)) < 3) == []
}

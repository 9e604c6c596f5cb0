// These tests run the real main on a simulated network, disk and clock.
import json
import random
import server/scenarios { run_command, start, wait }
import ./model
import ./scenes/client { buy_lamp, restart, send, send_all, sign_in }
import ./shop_model { Exchange, Shop }

with scenarios

const tokens = "TOKENS=host:host-0123456789abcdef,shop:shop-0123456789abcdef"

// Starts the server, with connections named "host" and "shop" that have signed in.
pub fn with_server(scene: fn()) {
  scenarios.run(main, settings: [tokens, "--listen", "127.0.0.1:8090"], () => {
    sign_in("host", "host")
    sign_in("shop")
    scene()
  })
}

// The same, but the server's data folder begins with these files.
fn with_saved_data(files: [(Str, [u8])], scene: fn()) {
  scenarios.run(main, autostart: false, settings: [tokens], () => {
    for (name, contents) in files { scenarios.write_file("data/{name}", contents) }
    start(["--listen", "127.0.0.1:8090"])
    sign_in("host", "host")
    sign_in("shop")
    scene()
  })
}

// ## Connections

test "a token for a role that doesn't exist stops the server from starting" {
  scenarios.run(main, autostart: false, settings: ["TOKENS=admin:0123456789abcdef"], () => {
    expect run_command("--listen 127.0.0.1:8090").exit_code == 2
  })
}

test "a token under 16 bytes stops the server from starting, and isn't shown" {
  short = each("~", "fifteen-bytes-1")
  setting = "TOKENS=host:host-0123456789abcdef,shop:{short}"
  scenarios.run(main, autostart: false, settings: [setting], () => {
    process = scenarios.start_command("--listen 127.0.0.1:8090")
    expect process.wait_for_exit(10s) == 2
    expect process.stderr().contains("16 bytes")
    expect not (process.stdout() + process.stderr()).contains(short)
  })
}

// Each form that TOKENS can take, with the token before or after a long one.
fn token_settings(token: Str) -> List<Text> {
  long = "long-0123456789abcdef"
  escaped = token.chars.map(c => "\\u{Int(c).hex(4)}").join("")
  [
    "host:{token}",
    "host:{token},shop:{long}",
    "host:{long},shop:{token}",
    "host:{long},host:{token}",
    json.object().put(token, "host").put(long, "shop").finish(),
    " \{ \"{long}\": \"host\", \"{escaped}\": \"shop\" } ",
  ]
}

test "however TOKENS is written, the server starts just if every token has 16 bytes" {
  token = each("a", ":", "é") + "a".repeat(each(0, 13, 14, 15))
  setting = token_settings(token)[each(0..6)]
  scenarios.run(main, autostart: false, settings: ["TOKENS={setting}"], () => {
    if token.size < 16 {
      expect scenarios.start_command("--listen 127.0.0.1:8090").wait_for_exit(10s) == 2
    } else {
      start(["--listen", "127.0.0.1:8090"])
      expect send("client", "AUTH {token}") is "OK host" | "OK shop"
    }
  })
}

// ## Gifts

// A server wrote these files when a gift still took a share of the charge. Don't make them again.
const old_data: [(Str, [u8])] = embed "../test/old_data/"

test "an order that was saved with a share on its gift keeps its breakdown and its refunds" {
  with_saved_data(old_data, () => {
    expect send("shop", "ORDER ann old") == """
      item 1 lamp 10000 6667 1:3333
      item 2 pouch 5000 3333 1:1667
      discount 1 gift thanks 5000
      offers 1
      OK 10000 0
      """

    (item, reply) = each((1, "OK 6667"), (2, "OK 3333"))
    send_all("shop", ["RETURN ann old r1", "ITEM {item}"])
    expect send("shop", "REFUND") == reply
  })
}

// ## Show codes

// A server wrote these files before there were show codes. Don't make them again.
const old_coupons: [(Str, [u8])] = embed "../test/old_coupons/"

test "a code means one thing, even if it was issued before there were show codes" {
  with_saved_data(old_coupons, () => {
    expect send("host", "COUPON bob USED") == "order o1\nOK spent 0"
    expect send("host", "ANNOUNCE USED 500 limit=5") == "ERR exists USED"
    expect send("host", "ANNOUNCE VIP 500 limit=5") == "ERR exists VIP"
    expect send("host", "WITHDRAW VIP") == "ERR missing VIP"
    expect send("host", "CODE VIP") == "ERR missing VIP"
    expect send("host", "ISSUE bob VIP 700") == "OK"

    expect send("host", "ANNOUNCE LIVE 500 limit=1000000") == "OK"
    expect send("host", "ISSUE bob LIVE 500") == "ERR exists LIVE"
    expect send("host", "ANNOUNCE LIVE 500 limit=1") == "ERR exists LIVE"
  })
}

// ## Changing a limit

// A server wrote these files before a limit could change. Don't make them again.
const old_show_codes: [(Str, [u8])] = embed "../test/old_show_codes/"

test "a show code that was saved before limits could change gets a new one" {
  with_saved_data(old_show_codes, () => {
    expect send("host", "CODE LIVE") == "OK sold_out 1 0 0"
    send_all("host", ["LIMIT LIVE 3", "LIMIT OOPS 1"])
    buy_lamp("bob", "o2", "LIVE", 8_000)
    expect send("host", "CODE LIVE") == "OK usable 2 0 1"
    expect send("host", "CODE OOPS") == "OK withdrawn 0 0 1"
    expect send("host", "COUPON ann LIVE") == "order o1\nOK spent 0"
  })
}

// ## The whole shop, against src/shop_model.tests

// Returns each request's command, followed by the last line of its reply and then the whole of it.
//
// The model's clock moves only by the waits, which are multiples of 40 s. The requests take less
// than 20 s in all, so the two clocks agree on what has run out.
fn run_drawn_show(seed: u64, has_show_codes: Bool) -> List<Text> {
  clients: List<Text> = ["a", "b", "c"]
  var rng = random.new(seed), shop = Shop {}, endings = List<Text>()
  with_server(() => {
    for client in clients { sign_in(client) }
    send_all("host", (shop.publish(edit rng) + shop.issue_coupons(edit rng)).map(it => it[..]))
    if has_show_codes {
      send_all("host", shop.announce_codes(edit rng).map(it => it[..]))
    }

    while endings.size < 120 {
      match rng.below(60) {
        0 | 1 => send_all("host", shop.publish(edit rng).map(it => it[..]))
        2 | 3 => endings += check_replies(shop.send_back(edit rng))
        4 | 5 => endings += check_replies(shop.rush())
        6..=8 if shop.now < Moment.epoch() + 10m => {
          span = model.pick(edit rng, [40s, 80s, 280s])
          wait(span)
          shop.now += span
        }
        9 | 10 if has_show_codes => endings += check_replies(shop.watch_codes())
        11 if has_show_codes and endings.size > 60 => send_all("host", [shop.withdraw(edit rng)])
        12..=14 if has_show_codes => endings += check_replies([shop.set_limit(edit rng)])
        else => endings += check_replies([shop.shop(model.pick(edit rng, clients), edit rng)])
      }
    }

    restart()
    shop.baskets.clear()
    for it in shop.audit() { expect send("shop", it.request) == it.reply }
  })

  endings
}

fn check_replies(exchanges: [Exchange]) -> List<Text> {
  for it in exchanges { expect send(it.connection, it.request) == it.reply }
  exchanges.map(
    it => "{it.request.cut(' ').0} {it.reply.cut_last('\n').1 else it.reply}\n{it.reply}"
  )
}

test "carts that overlap get the model's replies, and leave its orders and coupons" (seed: u64) {
  _ = run_drawn_show(seed, false)
}

test "carts that share show codes get the model's replies, and leave its places" (seed: u64) {
  _ = run_drawn_show(seed, true)
}

test "the drawn shows reach each way for a commit or a return to end" {
  endings = List.filled_by(20, seed => run_drawn_show(u64(seed), false)).flat_map(it => it)
  wanted = [
    "COMMIT OK",
    "COMMIT ERR spent",
    "COMMIT ERR exists",
    "COMMIT ERR no_quote",
    "COMMIT ERR expired",
    "QUOTE ERR expired",
    "ADD ERR expired",
    "REFUND OK",
    "REFUND ERR gift",
    "ITEM ERR returned",
  ]
  expect wanted.filter(ending => endings.count(it => it.starts_with(ending)) < 3) == []
}

test "the drawn shows reach each reason why a show code isn't available, and each reply to LIMIT" {
  endings = List.filled_by(40, seed => run_drawn_show(u64(seed), true)).flat_map(it => it)
  reasons = ["X spent", "X withdrawn", "X expired", "X sold_out", "X held"]
  expect reasons.filter(reason => endings.count(it => it.contains("skipped {reason}")) < 3) == []
  wanted = ["LIMIT OK", "LIMIT ERR in_use"]
  expect wanted.filter(ending => endings.count(it => it.starts_with(ending)) < 3) == []
}

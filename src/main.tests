// Starts the real main on a simulated network, disk and clock, and tests how it starts. The scenes
// that follow a start are in src/scenes/, with a file for each subject.
import json
import server/scenarios { run_command, start }
import ./scenes/client { buy_lamp, send, send_all, sign_in }

with scenarios

const tokens = "TOKENS=host:host-0123456789abcdef,shop:shop-0123456789abcdef"

// Starts the server, with connections named "host" and "shop" that have signed in.
pub fn with_server(scene: fn()) {
  scenarios.run(main, settings: [tokens, "--listen", "127.0.0.1:8090"], () => {
    sign_in("host", "host")
    sign_in("shop")
    scene()
  })
}

// The same, but the server's data folder begins with these files.
fn with_saved_data(files: [(Str, [u8])], scene: fn()) {
  scenarios.run(main, autostart: false, settings: [tokens], () => {
    for (name, contents) in files { scenarios.write_file("data/{name}", contents) }
    start(["--listen", "127.0.0.1:8090"])
    sign_in("host", "host")
    sign_in("shop")
    scene()
  })
}

// ## Settings

test "a token for a role that doesn't exist stops the server from starting" {
  scenarios.run(main, autostart: false, settings: ["TOKENS=admin:0123456789abcdef"], () => {
    expect run_command("--listen 127.0.0.1:8090").exit_code == 2
  })
}

test "a token under 16 bytes stops the server from starting, and isn't shown" {
  short = each("~", "fifteen-bytes-1")
  setting = "TOKENS=host:host-0123456789abcdef,shop:{short}"
  scenarios.run(main, autostart: false, settings: [setting], () => {
    process = scenarios.start_command("--listen 127.0.0.1:8090")
    expect process.wait_for_exit(10s) == 2
    expect process.stderr().contains("16 bytes")
    expect not (process.stdout() + process.stderr()).contains(short)
  })
}

// Each form that TOKENS can take, with the token before or after a long one.
fn token_settings(token: Str) -> List<Text> {
  long = "long-0123456789abcdef"
  escaped = token.chars.map(c => "\\u{Int(c).hex(4)}").join("")
  [
    "host:{token}",
    "host:{token},shop:{long}",
    "host:{long},shop:{token}",
    "host:{long},host:{token}",
    json.object().put(token, "host").put(long, "shop").finish(),
    " \{ \"{long}\": \"host\", \"{escaped}\": \"shop\" } ",
  ]
}

test "however TOKENS is written, the server starts just if every token has 16 bytes" {
  token = each("a", ":", "é") + "a".repeat(each(0, 13, 14, 15))
  setting = token_settings(token)[each(0..6)]
  scenarios.run(main, autostart: false, settings: ["TOKENS={setting}"], () => {
    if token.size < 16 {
      expect scenarios.start_command("--listen 127.0.0.1:8090").wait_for_exit(10s) == 2
    } else {
      start(["--listen", "127.0.0.1:8090"])
      expect send("client", "AUTH {token}") is "OK host" | "OK shop"
    }
  })
}

// ## Data that earlier versions saved

// A server wrote these files when a gift still took a share of the charge. Don't make them again.
const old_data: [(Str, [u8])] = embed "../test/old_data/"

test "an order that was saved with a share on its gift keeps its breakdown and its refunds" {
  with_saved_data(old_data, () => {
    expect send("shop", "ORDER ann old") == """
      item 1 lamp 10000 6667 1:3333
      item 2 pouch 5000 3333 1:1667
      discount 1 gift thanks 5000
      offers 1
      OK 10000 0
      """

    (item, reply) = each((1, "OK 6667"), (2, "OK 3333"))
    send_all("shop", ["RETURN ann old r1", "ITEM {item}"])
    expect send("shop", "REFUND") == reply
  })
}

// A server wrote these files before there were show codes. Don't make them again.
const old_coupons: [(Str, [u8])] = embed "../test/old_coupons/"

test "a code means one thing, even if it was issued before there were show codes" {
  with_saved_data(old_coupons, () => {
    expect send("host", "COUPON bob USED") == "order o1\nOK spent 0"
    expect send("host", "ANNOUNCE USED 500 limit=5") == "ERR exists USED"
    expect send("host", "ANNOUNCE VIP 500 limit=5") == "ERR exists VIP"
    expect send("host", "WITHDRAW VIP") == "ERR missing VIP"
    expect send("host", "CODE VIP") == "ERR missing VIP"
    expect send("host", "ISSUE bob VIP 700") == "OK"

    expect send("host", "ANNOUNCE LIVE 500 limit=1000000") == "OK"
    expect send("host", "ISSUE bob LIVE 500") == "ERR exists LIVE"
    expect send("host", "ANNOUNCE LIVE 500 limit=1") == "ERR exists LIVE"
  })
}

// A server wrote these files before a limit could change. Don't make them again.
const old_show_codes: [(Str, [u8])] = embed "../test/old_show_codes/"

test "a show code that was saved before limits could change gets a new one" {
  with_saved_data(old_show_codes, () => {
    expect send("host", "CODE LIVE") == "OK sold_out 1 0 0"
    send_all("host", ["LIMIT LIVE 3", "LIMIT OOPS 1"])
    buy_lamp("bob", "o2", "LIVE", 8_000)
    expect send("host", "CODE LIVE") == "OK usable 2 0 1"
    expect send("host", "CODE OOPS") == "OK withdrawn 0 0 1"
    expect send("host", "COUPON ann LIVE") == "order o1\nOK spent 0"
  })
}

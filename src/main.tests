// These tests run the real main on a simulated network, disk and clock.
import tasks
import server/scenarios {
  power_loss, run_command, set_disk_fault, start, write_bytes, write_bytes_until,
}

with scenarios

const tokens = "TOKENS=host:host-0123456789abcdef,shop:shop-0123456789abcdef"

// Starts the server, with connections named "host" and "shop" that have signed in.
fn with_server(scene: fn()) {
  scenarios.run(main, settings: [tokens, "--listen", "127.0.0.1:8090"], () => {
    sign_in("host", "host")
    sign_in("shop")
    scene()
  })
}

// Sends a request on the named connection, which stays open. Returns the reply, which is empty if
// there wasn't one.
fn send(connection: Str, request: Str) -> Text {
  write_bytes(connection, "{request}\n", 10s).bytes().utf8_lossy().trim_end()
}

fn sign_in(connection: Str, role: Str = "shop") {
  expect send(connection, "AUTH {role}-0123456789abcdef") == "OK {role}"
}

// Sends the requests together, and expects each of them to be accepted.
fn send_all(connection: Str, requests: [Str]) {
  reply = write_bytes_until(connection, requests.join("\n") + "\n", 10s, so_far => {
    so_far.bytes().utf8_lossy().lines().count(line => line.starts_with("OK")) == requests.size
  })

  expect not reply.bytes().utf8_lossy().contains("ERR")
}

// ## Connections

test "nothing runs without a token" {
  with_server(() => {
    first_line = each("ISSUE ann TEN 10%", "AUTH wrong-0123456789abcdef", "AUTH ", "AUTH host")
    reply = write_bytes("stranger", "{first_line}\nISSUE ann TEN 10%\n", 1s)
    expect reply.bytes() == "ERR denied\n" and reply.is_closed()
    expect send("host", "ISSUE ann TEN 10%") == "OK"
  })
}

test "a token for a role that doesn't exist stops the server from starting" {
  scenarios.run(main, autostart: false, settings: ["TOKENS=admin:0123456789abcdef"], () => {
    expect run_command("--listen 127.0.0.1:8090").exit_code == 2
  })
}

test "a line that isn't a command closes the connection, and the lines after it aren't run" {
  with_server(() => {
    sign_in("confused", "host")
    reply = write_bytes("confused", "HELLO\nISSUE ann TEN 10%\n", 1s)
    expect reply.bytes() == "ERR unknown\n" and reply.is_closed()
    expect send("shop", "x".repeat(5_000)) == "ERR too_long"
    expect send("host", "ISSUE ann TEN 10%") == "OK"
  })
}

// ## Offers

test "a draft is seen all at once when it's published, and is kept" {
  with_server(() => {
    send_all("host", [
      "EDIT",
      "PRODUCT soap care 300",
      "PRODUCT comb care 100",
      "BUNDLE pair 500 soap soap",
      "THRESHOLD ten 1000 100",
      "GIFT bonus 2000 comb",
    ])
    expect send("shop", "OFFERS") == "OK 0"
    expect send("host", "PUBLISH") == "OK 1"

    power_loss()
    start([])
    sign_in("after", "host")
    expect send("after", "OFFERS") == """
      product soap care 300
      product comb care 100
      bundle pair 500 soap soap
      threshold ten 1000 100
      gift bonus 2000 comb
      OK 1
      """

    send_all("after", ["EDIT", "END pair", "END bonus", "DELIST comb", "PUBLISH"])
    expect send("after", "OFFERS") == "product soap care 300\nthreshold ten 1000 100\nOK 2"
  })
}

test "only the host edits the offers, and only in a session" {
  with_server(() => {
    request = each("PRODUCT soap care 1", "END ten", "PUBLISH")
    expect send("shop", "EDIT") == "ERR denied"
    expect send("shop", request) == "ERR denied"

    send_all("host", ["EDIT", "PRODUCT soap care 300"])
    expect send("host", "EDIT") == "ERR in_session"
    expect send("host", "ABORT") == "OK"
    expect send("host", request) == "ERR no_session"
    expect send("host", "OFFERS") == "OK 0"
  })
}

test "of two drafts that are published at once, neither silently undoes the other" {
  with_server(() => {
    sign_in("cohost", "host")
    hosts = ["host", "cohost"]
    for host in hosts { send_all(host, ["EDIT", "PRODUCT {host} care 300"]) }
    replies = simulate(only: [], () => tasks.map(hosts, host => send(host, "PUBLISH")))
    expect replies.sorted() == ["ERR stale", "OK 1"]

    winner = if replies[0] == "OK 1" { "host" } else { "cohost" }
    expect send("shop", "OFFERS") == "product {winner} care 300\nOK 1"
  })
}

// ## Coupons

test "only the host issues coupons" {
  with_server(() => {
    expect send("shop", "ISSUE ann TEN 10%") == "ERR denied"
    expect send("host", "ISSUE ann TEN 10%") == "OK"
  })
}

test "a shopper is issued each code once, even after a power failure" {
  with_server(() => {
    expect send("host", "ISSUE ann TEN 10%") == "OK"
    power_loss()
    start([])
    sign_in("after", "host")
    expect send("after", "ISSUE ann TEN 500") == "ERR exists TEN"
    expect send("after", "ISSUE bo TEN 500") == "OK"
  })
}

test "a write that the disk has no room for can be sent again" {
  with_server(() => {
    set_disk_fault(:full)
    expect send("host", "ISSUE ann TEN 10%") == "ERR unavailable"
    set_disk_fault(:ok)
    expect send("host", "ISSUE ann TEN 10%") == "OK"
  })
}

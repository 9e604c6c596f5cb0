// These tests run the real main on a simulated network, disk and clock.
import server/scenarios { power_loss, run_command, set_disk_fault, start, write_bytes }

with scenarios

const tokens = "TOKENS=host:host-0123456789abcdef,shop:shop-0123456789abcdef"

// Starts the server, with connections named "host" and "shop" that have signed in.
fn with_server(scene: fn()) {
  scenarios.run(main, settings: [tokens, "--listen", "127.0.0.1:8090"], () => {
    sign_in("host", "host")
    sign_in("shop")
    scene()
  })
}

// Sends a request on the named connection, which stays open. Returns the reply, which is empty if
// there wasn't one.
fn send(connection: Str, request: Str) -> Text {
  write_bytes(connection, "{request}\n", 10s).bytes().utf8_lossy().trim_end()
}

fn sign_in(connection: Str, role: Str = "shop") {
  expect send(connection, "AUTH {role}-0123456789abcdef") == "OK {role}"
}

// ## Connections

test "nothing runs without a token" {
  with_server(() => {
    first_line = each("ISSUE ann TEN 10%", "AUTH wrong-0123456789abcdef", "AUTH ", "AUTH host")
    reply = write_bytes("stranger", "{first_line}\nISSUE ann TEN 10%\n", 1s)
    expect reply.bytes() == "ERR denied\n" and reply.is_closed()
    expect send("host", "ISSUE ann TEN 10%") == "OK"
  })
}

test "a token for a role that doesn't exist stops the server from starting" {
  scenarios.run(main, autostart: false, settings: ["TOKENS=admin:0123456789abcdef"], () => {
    expect run_command("--listen 127.0.0.1:8090").exit_code == 2
  })
}

test "a line that isn't a command closes the connection, and the lines after it aren't run" {
  with_server(() => {
    sign_in("confused", "host")
    reply = write_bytes("confused", "HELLO\nISSUE ann TEN 10%\n", 1s)
    expect reply.bytes() == "ERR unknown\n" and reply.is_closed()
    expect send("shop", "x".repeat(5_000)) == "ERR too_long"
    expect send("host", "ISSUE ann TEN 10%") == "OK"
  })
}

// ## Coupons

test "only the host issues coupons" {
  with_server(() => {
    expect send("shop", "ISSUE ann TEN 10%") == "ERR denied"
    expect send("host", "ISSUE ann TEN 10%") == "OK"
  })
}

test "a shopper is issued each code once, even after a power failure" {
  with_server(() => {
    expect send("host", "ISSUE ann TEN 10%") == "OK"
    power_loss()
    start([])
    sign_in("after", "host")
    expect send("after", "ISSUE ann TEN 500") == "ERR exists TEN"
    expect send("after", "ISSUE bo TEN 500") == "OK"
  })
}

test "a write that the disk has no room for can be sent again" {
  with_server(() => {
    set_disk_fault(:full)
    expect send("host", "ISSUE ann TEN 10%") == "ERR unavailable"
    set_disk_fault(:ok)
    expect send("host", "ISSUE ann TEN 10%") == "OK"
  })
}

// These tests run the real main on a simulated network, disk and clock.
import server/scenarios { power_loss, set_disk_fault, start, write_bytes }

with scenarios

fn with_server(scene: fn()) {
  scenarios.run(main, settings: ["--listen", "127.0.0.1:8090"], scene)
}

// Sends a request on the named connection, which stays open. Returns the reply, which is empty if
// there wasn't one.
fn send(connection: Str, request: Str) -> Text {
  write_bytes(connection, "{request}\n", 10s).bytes().utf8_lossy().trim_end()
}

test "a shopper is issued each code once, even after a power failure" {
  with_server(() => {
    expect send("before", "ISSUE ann TEN 10%") == "OK"
    power_loss()
    start([])
    expect send("after", "ISSUE ann TEN 500") == "ERR exists TEN"
    expect send("after", "ISSUE bo TEN 500") == "OK"
  })
}

test "a line that isn't a command closes the connection, and the lines after it aren't run" {
  with_server(() => {
    reply = write_bytes("stranger", "HELLO\nISSUE ann TEN 10%\n", 1s)
    expect reply.bytes() == "ERR unknown\n" and reply.is_closed()
    expect send("long", "x".repeat(5_000)) == "ERR too_long"
    expect send("host", "ISSUE ann TEN 10%") == "OK"
  })
}

test "a write that the disk has no room for can be sent again" {
  with_server(() => {
    set_disk_fault(:full)
    expect send("host", "ISSUE ann TEN 10%") == "ERR unavailable"
    set_disk_fault(:ok)
    expect send("host", "ISSUE ann TEN 10%") == "OK"
  })
}

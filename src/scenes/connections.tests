// Signing in, reading lines and closing connections.
import fake_net
import tasks
import server/scenarios { close, wait, write_bytes }
import ../main { with_server }
import ./client { is_closed_within, open_cart, send, send_all, sign_in }
import ./setups { sample_cart, with_lamp_and_pouch, with_promotions, with_show }

with scenarios

// ## Signing in

test "nothing runs without a token" {
  with_server(() => {
    first_line = each("ISSUE ann TEN 10%", "AUTH wrong-0123456789abcdef", "AUTH ", "AUTH host")
    reply = write_bytes("stranger", "{first_line}\nISSUE ann TEN 10%\n", 1s)
    expect reply.bytes() == "ERR denied\n" and reply.is_closed()
    expect send("host", "ISSUE ann TEN 10%") == "OK"
  })
}

test "a stranger can't see or return an order" {
  with_lamp_and_pouch(() => {
    send_all("shop", ["CART ann o1", "ADD lamp 1", "QUOTE", "COMMIT 10000"])
    auth = each("AUTH wrong-0123456789abcdef\n", "")
    reply = write_bytes("stranger", "{auth}ORDER ann o1\nRETURN ann o1 r1\nITEM 1\nREFUND\n", 1s)
    expect reply.bytes() == "ERR denied\n" and reply.is_closed()
    expect send("shop", "ORDER ann o1").ends_with("OK 10000 0")
  })
}

// Connects from a public address, and returns all that the server sends before it hangs up.
fn send_from_outside(lines: Str) -> Text {
  fake_net.at("8.8.8.8")
  :ok(socket) = Net.connect("127.0.0.1", 8090) else panic("the server is listening")
  expect Net.write(socket, lines) is :sent
  var received = List<u8>()
  loop {
    outcome = tasks.limit_waits(1s, () => Net.read(socket, edit received, 4_096))
    if outcome is :closed { return received.utf8_lossy() }
    expect outcome is :ok(_)
  }
}

test "a wrong token from a public address that's out of tries is turned away" {
  with_server(() => {
    guess = each("wrong", "fifteen-bytes-1", "sixteen-bytes-12", "wrong-0123456789abcdef")
    replies = List.filled_by(30, _ => send_from_outside("AUTH {guess}\n"))
    expect replies.all(reply => reply == "ERR denied\n")
    expect send_from_outside("AUTH {guess}\nISSUE ann TEN 10%\n") == "ERR unavailable\n"
    expect send("host", "ISSUE ann TEN 10%") == "OK"

    // Someone else's guesses don't lock out a client at the same address.
    expect send_from_outside("AUTH shop-0123456789abcdef\nBYE\n") == "OK shop\nERR unknown\n"
  })
}

test "a first line that isn't text is denied" {
  with_server(() => {
    reply = write_bytes("stranger", concat(["AUTH ", [0xff], "\nOFFERS\n"]), 1s)
    expect reply.bytes() == "ERR denied\n" and reply.is_closed()
  })
}

// ## Requests

test "a line that isn't a command closes the connection, and the lines after it aren't run" {
  with_server(() => {
    sign_in("confused", "host")
    reply = write_bytes("confused", "HELLO\nISSUE ann TEN 10%\n", 1s)
    expect reply.bytes() == "ERR unknown\n" and reply.is_closed()
    expect send("shop", "x".repeat(5_000)) == "ERR too_long"
    expect send("host", "ISSUE ann TEN 10%") == "OK"
  })
}

test "a line may end with CR LF, and the case of a name matters" {
  with_lamp_and_pouch(() => {
    send_all("host", ["ISSUE ann TEN 10%"])
    exchanges = [
      ("AUTH shop-0123456789abcdef", "OK shop"),
      ("CART Ann o1", "OK 1"),
      ("APPLY TEN", "ERR missing TEN"),
      ("ABORT", "OK"),
      ("CART ann o1", "OK 1"),
      ("ADD Lamp 1", "ERR missing Lamp"),
      ("APPLY ten", "ERR missing ten"),
      ("ADD lamp 1", "OK"),
      ("APPLY TEN", "OK"),
    ]
    for (request, reply) in exchanges { expect send("crlf", "{request}\r") == reply }
    expect send("crlf", "QUOTE\r").ends_with("\nOK 9000")
  })
}

test "a session's commands are rejected outside it, and a dropped connection ends it" {
  with_show(() => {
    send_all("shop", sample_cart + ["QUOTE"])
    close("shop")
    sign_in("shop")
    expect send("shop", each("ADD lamp 1", "QUOTE", "COMMIT 7600", "REFUND")) == "ERR no_session"
    expect send("shop", "COUPON ann FIVE") == "OK usable 1"
  })
}

// ## Silence

test "a connection that hasn't signed in is closed after 30 seconds of silence" {
  with_server(() => {
    expect write_bytes("stranger", each("", "AUTH shop-0123"), 1s).bytes().is_empty()
    expect not is_closed_within("stranger", 28s)
    expect is_closed_within("stranger", 2s)
  })
}

test "a client can't put off signing in by sending a byte at a time" {
  with_server(() => {
    for byte in ["A", "U"] { expect not write_bytes("stranger", byte, 14s).is_closed() }
    expect write_bytes("stranger", "T", 3s).is_closed()
  })
}

test "a connection that has signed in is closed after 15 minutes of silence" {
  with_server(() => {
    wait(14m + 58s)
    expect send("host", "EDIT") == "OK 0"
    expect not is_closed_within("shop", 1s)
    expect is_closed_within("shop", 2s)

    // A request begins the 15 minutes again, and an open session doesn't extend them.
    wait(14m + 55s)
    expect not is_closed_within("host", 1s)
    expect is_closed_within("host", 3s)
  })
}

test "a silent connection is closed after 15 minutes, even if its cart runs out meanwhile" {
  with_promotions([], () => {
    open_cart("ann", "o1", "lamp", [])
    wait(14m + 58s)
    expect not is_closed_within("o1", 1s)
    expect is_closed_within("o1", 2s)
  })
}

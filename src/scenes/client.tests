// What a scene does as a client of the server.
import server/scenarios { close, power_loss, start, wait, write_bytes, write_bytes_until }

// ## Requests

// Sends a request on the named connection, which stays open. Returns the reply, which is empty if
// there wasn't one.
pub fn send(connection: Str, request: Str) -> Text {
  write_bytes(connection, "{request}\n", 10s).bytes().utf8_lossy().trim_end()
}

pub fn sign_in(connection: Str, role: Str = "shop") {
  expect send(connection, "AUTH {role}-0123456789abcdef") == "OK {role}"
}

// Sends the requests together, and expects each of them to be accepted.
pub fn send_all(connection: Str, requests: [Str]) {
  reply = write_bytes_until(connection, requests.join("\n") + "\n", 10s, so_far => {
    so_far.bytes().utf8_lossy().lines().count(line => line.starts_with("OK")) == requests.size
  })

  expect not reply.bytes().utf8_lossy().contains("ERR")
}

// Sends a request, and doesn't wait for the slow disk to let it finish.
pub fn send_behind(connection: Str, request: Str) {
  expect write_bytes(connection, "{request}\n", 200ms).bytes().is_empty()
}

// Returns the last line of the reply, however long the disk makes it wait.
pub fn send_patiently(connection: Str, request: Str) -> Text {
  reply = write_bytes_until(connection, "{request}\n", 10m, so_far => {
    so_far.bytes()
      .utf8_lossy()
      .lines()
      .any(line => line.starts_with("OK") or line.starts_with("ERR"))
  })

  reply.bytes().utf8_lossy().lines().last() else panic("there was no reply")
}

// A write whose reply was lost may still be on its way to the disk, and could then be saved between
// two of a test's reads. One that was answered has to be settled already.
pub fn wait_if_unanswered(reply: Str) {
  if reply.is_empty() { wait(10s) }
}

// Listens without sending anything, so it doesn't end the connection's silence.
pub fn is_closed_within(connection: Str, span: Duration) -> Bool {
  reply = write_bytes(connection, "", span)
  expect reply.bytes().is_empty()
  reply.is_closed()
}

// Cuts the power, starts the server again, and signs "host" and "shop" in afresh.
pub fn restart() {
  power_loss()
  start([])
  for name in ["host", "shop"] {
    close(name)
    sign_in(name, name)
  }
}

// ## Carts

pub fn open_cart_on(connection: Str, shopper: Str, order_id: Str, sku: Str, codes: [Str]) {
  sign_in(connection)
  requests = ["CART {shopper} {order_id}", "ADD {sku} 1"] + codes.map(code => "APPLY {code}")
  send_all(connection, requests.map(it => it[..]))
}

// Begins a cart on a connection of its own, which is named after the order.
pub fn open_cart(shopper: Str, order_id: Str, sku: Str, codes: [Str]) {
  open_cart_on(order_id, shopper, order_id, sku, codes)
}

// Returns the last line of the reply to QUOTE.
pub fn quoted_total(connection: Str) -> Text {
  send(connection, "QUOTE").lines().last() else panic("there was no reply")
}

pub fn buy_lamp(shopper: Str, order_id: Str, code: Str, total: Int) {
  open_cart(shopper, order_id, "lamp", [code])
  expect quoted_total(order_id) == "OK {total}"
  expect send(order_id, "COMMIT {total}") == "OK {total}"
}

pub fn lamp_without(code: Str, reason: Str) -> Text {
  "item 1 lamp 10000 10000\nskipped {code} {reason}\ncompared 1\nOK 10000"
}

// Issuing coupons.
import server/scenarios { set_disk_fault }
import ../main { with_server }
import ./client { restart, send }

with scenarios

test "only the host issues coupons" {
  with_server(() => {
    expect send("shop", "ISSUE ann TEN 10%") == "ERR denied"
    expect send("host", "ISSUE ann TEN 10%") == "OK"
  })
}

test "a shopper is issued each code once, even after a power failure" {
  with_server(() => {
    expect send("host", "ISSUE ann TEN 10%") == "OK"
    restart()
    expect send("host", "ISSUE ann TEN 500") == "ERR exists TEN"
    expect send("host", "ISSUE bo TEN 500") == "OK"
  })
}

test "a write that the disk has no room for can be sent again" {
  with_server(() => {
    set_disk_fault(:full)
    expect send("host", "ISSUE ann TEN 10%") == "ERR unavailable"
    set_disk_fault(:ok)
    expect send("host", "ISSUE ann TEN 10%") == "OK"
  })
}

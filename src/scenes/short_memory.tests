// What's refused when memory is short, and what still works. src/memory.stet has the policy.
import runtime
import server/scenarios
import ../main { with_server }
import ./client { send, send_all }
import ./setups { sample_cart, with_last_place_kept, with_show, with_three_places_taken }

with scenarios

// ## What's new is refused

test "when memory is short, nothing new is saved, and a refused cart can be bought later" {
  with_last_place_kept(() => {
    runtime.simulate_memory_shortage(true)
    expect send("host", each("ISSUE ann NEW 1", "ANNOUNCE NEW 1 limit=1")) == "ERR unavailable"
    expect send("o1", each("QUOTE", "COMMIT 9000")) == "ERR unavailable"
    expect send("shop", "COUPON ann NEW") == "ERR missing NEW"
    expect send("shop", "CODE LAST") == "OK usable 0 1 0"

    runtime.simulate_memory_shortage(false)
    expect send("o1", "COMMIT 9000") == "OK 9000"
  })
}

test "when memory is short, a retry still learns that its first try went through" {
  with_show(() => {
    for client in ["shop", "host"] { send_all(client, sample_cart + ["QUOTE"]) }
    send_all("shop", ["COMMIT 7600"])
    runtime.simulate_memory_shortage(true)
    expect send("host", "COMMIT 7600") == "ERR exists order-1"
    expect send("host", "ISSUE ann VIP 1") == "ERR exists VIP"
  })
}

test "a draft's request that there's no memory for is refused, and leaves the draft as it was" {
  with_server(() => {
    send_all("host", ["EDIT", "PRODUCT soap care 300", "PRODUCT comb care 100"])
    send_all("host", ["THRESHOLD ten 1000 100", "PUBLISH", "EDIT"])
    price = each(300, 400)
    if price != 300 { send_all("host", ["PRODUCT soap care {price}"]) }

    runtime.simulate_memory_shortage(true)
    request = each(
      "PRODUCT rug home 900",
      "DELIST comb",
      "BUNDLE pair 500 soap soap",
      "THRESHOLD ten 1000 200",
      "GIFT bonus 2000 comb",
      "END ten",
      "PUBLISH",
    )
    expect send("host", request) == "ERR unavailable"

    runtime.simulate_memory_shortage(false)
    expect send("host", "PUBLISH") == "OK 2"
    expect send("shop", "OFFERS")
      == "product soap care {price}\nproduct comb care 100\nthreshold ten 1000 100\nOK 2"
  })
}

// ## What still works

test "a code can be withdrawn when memory is short" {
  with_server(() => {
    send_all("host", ["ANNOUNCE OOPS 90% limit=5"])
    runtime.simulate_memory_shortage(true)
    expect send("host", "WITHDRAW OOPS") == "OK"
    expect send("host", "CODE OOPS") == "OK withdrawn 0 0 5"
  })
}

test "a limit can be changed when memory is short" {
  with_three_places_taken(() => {
    runtime.simulate_memory_shortage(true)
    limit = each(3, 1_000_000)
    expect send("host", "LIMIT LIVE {limit}") == "OK"
    expect send("shop", "CODE LIVE") == "OK usable 2 1 {limit - 3}"
  })
}

test "a place can be freed when memory is short" {
  with_last_place_kept(() => {
    runtime.simulate_memory_shortage(true)
    send_all("o1", ["ABORT"])
    expect send("shop", "CODE LAST") == "OK usable 0 0 1"
  })
}

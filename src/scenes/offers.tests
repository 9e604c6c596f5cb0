// Drafting, publishing and listing the offers.
import tasks
import server/scenarios { wait, write_bytes }
import ../main { with_server }
import ./client { restart, send, send_all, sign_in }
import ./setups { with_lamp_and_pouch }

with scenarios

test "a draft is seen all at once when it's published, and is kept" {
  with_server(() => {
    send_all("host", [
      "EDIT",
      "PRODUCT soap care 300",
      "PRODUCT comb care 100",
      "BUNDLE pair 500 soap soap",
      "THRESHOLD ten 1000 100",
      "GIFT bonus 2000 comb",
    ])
    expect send("shop", "OFFERS") == "OK 0"
    expect send("host", "PUBLISH") == "OK 1"

    restart()
    expect send("host", "OFFERS") == """
      product soap care 300
      product comb care 100
      bundle pair 500 soap soap
      threshold ten 1000 100
      gift bonus 2000 comb
      OK 1
      """

    send_all("host", ["EDIT", "END pair", "END bonus", "DELIST comb", "PUBLISH"])
    expect send("host", "OFFERS") == "product soap care 300\nthreshold ten 1000 100\nOK 2"
  })
}

test "a promotion replaces another of the same name, whose product can then be delisted" {
  with_lamp_and_pouch(() => {
    send_all("host", ["EDIT", "GIFT deal 10000 pouch"])
    expect send("host", "DELIST pouch") == "ERR in_use deal"
    send_all("host", ["THRESHOLD deal 10000 700", "DELIST pouch", "PUBLISH"])
    expect send("shop", "OFFERS") == "product lamp home 10000\nthreshold deal 10000 700\nOK 2"
    send_all("shop", ["CART ann o1", "ADD lamp 1"])
    expect send("shop", "QUOTE")
      == "item 1 lamp 10000 9300 1:700\ndiscount 1 threshold deal 700\ncompared 1\nOK 9300"
  })
}

test "a long list of offers is of one revision, even if another is published while it's sent" {
  with_server(() => {
    skus = List.filled_by(2_000, i => i.zero_pad(64))
    send_all("host", (["EDIT"] + skus.map(sku => "PRODUCT {sku} care 1")).map(it => it[..]))
    send_all("host", ["PUBLISH", "EDIT", "DELIST {skus[0]}", "PRODUCT {skus[1_998]} care 2"])

    // The shop doesn't read yet, so the server has to wait partway through the list.
    expect write_bytes("shop", "OFFERS\n", 0s).bytes().is_empty()
    wait(1s)
    expect send("host", "PUBLISH") == "OK 2"
    expect write_bytes("shop", "", 10s).bytes()
      == skus.map(sku => "product {sku} care 1\n").join("") + "OK 1\n"
  })
}

test "only the host edits the offers, and only in a session" {
  with_server(() => {
    request = each("PRODUCT soap care 1", "END ten", "PUBLISH")
    expect send("shop", "EDIT") == "ERR denied"
    expect send("shop", request) == "ERR denied"

    send_all("host", ["EDIT", "PRODUCT soap care 300"])
    expect send("host", "EDIT") == "ERR in_session"
    expect send("host", "ABORT") == "OK"
    expect send("host", request) == "ERR no_session"
    expect send("host", "OFFERS") == "OK 0"
  })
}

test "of two drafts that are published at once, neither silently undoes the other" {
  with_server(() => {
    sign_in("cohost", "host")
    hosts = ["host", "cohost"]
    for host in hosts { send_all(host, ["EDIT", "PRODUCT {host} care 300"]) }
    replies = simulate(only: [], () => tasks.map(hosts, host => send(host, "PUBLISH")))
    expect replies.sorted() == ["ERR stale", "OK 1"]

    winner = if replies[0] == "OK 1" { "host" } else { "cohost" }
    expect send("shop", "OFFERS") == "product {winner} care 300\nOK 1"
  })
}

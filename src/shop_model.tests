// A plain model of the whole shop, on top of src/model.tests. It draws requests for several
// connections at once, and says what README.md has the server reply to each.
import random
import ./coupons { Coupon, Kept, Presented, Supply, Terms }
import ./model { Priced, Receipt, Show, pick }
import ./units { Name }

const shoppers: List<Name> = ["ann", "ann", "ann", "bo"]
const codes: List<Name> = ["A", "B", "C"]
const show_codes: List<Name> = ["X", "Y"]

pub data Exchange { connection: Text, request: Text, reply: Text }

data Held { priced: Priced, until: Moment }

data Basket {
  shopper: Name,
  id: Name,
  show: Show,
  revision: Int,
  until: Moment,
  goods: List<Name> = [],
  codes: List<Name> = [],
  held: Held? = none,
}

// `returned` has the id of each returned item's return.
data Sale { receipt: Receipt, revision: Int, returned: Map<Int, Text> = Map() }

data Announced { limit: Int, is_withdrawn: Bool = false }

pub data Shop {
  now: Moment = Moment.epoch(),
  show: Show = Show { products: Map(), promotions: [] },
  revision: Int = 0,
  coupons: Map<(Name, Name), Coupon> = Map(),  // Every shopper has one for each show code too.
  announced: Map<Name, Announced> = Map(),
  sales: Map<(Name, Name), Sale> = Map(),
  baskets: Map<Text, Basket> = Map(),  // by connection
}

// ## The host
// These return requests that all have to be accepted.

pub fn Shop.publish(edit self, edit rng: random.Rng) -> List<Text> {
  var requests: List<Text> = ["EDIT"]
  for (name, _) in @show.promotions { requests.push("END {name}") }
  @show = model.draw_show(edit rng)
  @revision += 1
  for sku, it in @show.products { requests.push("PRODUCT {sku} {it.category} {it.price}") }
  for (name, promotion) in @show.promotions {
    requests.push(match promotion {
      :bundle(price, skus) => "BUNDLE {name} {price} {skus.join(" ")}"
      :threshold(spend, off) => "THRESHOLD {name} {spend} {off}"
      :gift(spend, sku) => "GIFT {name} {spend} {sku}"
    })
  }

  requests + ["PUBLISH"]
}

pub fn Shop.issue_coupons(edit self, edit rng: random.Rng) -> List<Text> {
  var requests = List<Text>()
  for shopper in Set.of(shoppers) {
    for code in codes {
      terms = model.draw_terms(edit rng)
      (uses, seconds) = (pick(edit rng, [1, 1, 2]), pick(edit rng, [120, 9_000, 9_000]))
      @coupons[(shopper, code)] = Coupon { terms, uses, expires: @now + 1s * seconds }
      requests.push("ISSUE {shopper} {code} {spell(terms)} uses={uses} for={seconds}")
    }
  }

  requests
}

pub fn Shop.announce_codes(edit self, edit rng: random.Rng) -> List<Text> {
  var requests = List<Text>()
  for code in show_codes {
    // Every cart can use X, so that it runs out.
    var terms = model.draw_terms(edit rng)
    if code == "X" {
      terms = Terms { benefit: :percent_off(50, none), group: terms.group }
    }

    limit = pick(edit rng, [1, 2, 3])
    (uses, seconds) = (pick(edit rng, [1, 2]), pick(edit rng, [120, 9_000, 9_000]))
    @announced[code] = Announced { limit }
    for shopper in shoppers {
      @coupons[(shopper, code)] = Coupon { terms, uses, expires: @now + 1s * seconds }
    }

    requests.push("ANNOUNCE {code} {spell(terms)} limit={limit} uses={uses} for={seconds}")
  }

  requests
}

pub fn Shop.withdraw(edit self, edit rng: random.Rng) -> Text {
  code = pick(edit rng, show_codes)
  @announced[code].is_withdrawn = true
  "WITHDRAW {code}"
}

fn spell(terms: Terms) -> Text {
  var text: Text = match terms.benefit {
    :amount_off(cents) => "{cents}"
    :percent_off(percent, none) => "{percent}%"
    :percent_off(percent, some(cap)) => "{percent}% cap={cap}"
  }

  if terms.category is some(category) { text.add(" on={category}") }
  if terms.group is some(group) { text.add(" group={group}") }
  if terms.is_solo { text.add(" solo") }
  "{text} min={terms.min_spend}"
}

// ## Carts

// One request in a client's cart, after beginning a cart if it has none.
pub fn Shop.shop(edit self, client: Text, edit rng: random.Rng) -> Exchange {
  (request, reply) = match @baskets.get(client) {
    // A retry competes with its first try for show codes.
    none if not @announced.is_empty() and not @baskets.is_empty() and rng.below(4) == 0 => {
      (shopper, id) = @purchase(pick(edit rng, @baskets.keys()))
      @begin(client, shopper, id)
    }
    none => @begin(client, pick(edit rng, shoppers), "order-{rng.below(12)}")
    some(_) if rng.below(40) == 0 => {
      @baskets.swap_remove(client)
      ("ABORT", "OK")
    }
    some(basket) if basket.held is not none and rng.below(3) == 0 => @commit(client)
    some(_) => match rng.below(12) {
      0 => @commit(client)
      1..=3 => ("QUOTE", @quote(client))
      else => @change(client, edit rng)
    }
  }

  Exchange { connection: client, request, reply }
}

// Every cart is quoted before any is committed, so they compete for coupons and order ids.
pub fn Shop.rush(edit self) -> List<Exchange> {
  var exchanges = List<Exchange>()
  clients = @baskets.keys()
  for connection in clients {
    exchanges.push(Exchange { connection, request: "QUOTE", reply: @quote(connection) })
  }

  for connection in clients {
    (request, reply) = @commit(connection)
    exchanges.push(Exchange { connection, request, reply })
  }

  exchanges
}

// Show codes come up most, so that carts compete for their places.
fn Shop.codes_to_draw(self) -> List<Name> {
  if @announced.is_empty() { codes } else { codes[..1] + show_codes + show_codes }
}

fn Shop.begin(edit self, client: Text, shopper: Name, id: Name) -> (Text, Text) {
  request = "CART {shopper} {id}"
  if @sales.has((shopper, id)) { return (request, "ERR exists {id}") }
  @baskets[client] = Basket { shopper, id, show: @show, revision: @revision, until: @now + 10m }
  (request, "OK {@revision}")
}

fn Shop.change(edit self, client: Text, edit rng: random.Rng) -> (Text, Text) {
  var basket = copy @baskets[client]
  is_over = @now >= basket.until and not (basket.held is some(held) and @now < held.until)
  (request, reply) = basket.change(@codes_to_draw(), edit rng)
  if is_over { return (request, "ERR expired offers") }
  @baskets[client] = basket
  (request, reply)
}

fn Basket.change(edit self, known_codes: [Name], edit rng: random.Rng) -> (Text, Text) {
  @held = none
  code = pick(edit rng, known_codes)
  if not @codes.has(code) and not @goods.is_empty() {
    @codes.push(code)
    return ("APPLY {code}", "OK")
  }

  if @codes.has(code) and rng.below(4) == 0 {
    @codes.retain(other => other != code)
    return ("UNAPPLY {code}", "OK")
  }

  sku = pick(edit rng, @show.products.keys())
  if @goods.has(sku) and rng.below(2) == 0 {
    @goods.retain(other => other != sku)
    return ("REMOVE {sku}", "OK")
  }

  quantity = 1 + rng.below(3)
  @goods.grow_by(quantity, sku)
  ("ADD {sku} {quantity}", "OK")
}

// A shopper and an order id.
type Purchase = (Name, Name)

fn Shop.purchase(self, client: Text) -> Purchase { (@baskets[client].shopper, @baskets[client].id) }

// The purchases that keep a place of this code: a held quote uses it, and no order has taken it.
fn Shop.keepers(self, code: Name) -> List<Purchase> {
  clients = @baskets.keys().filter(client => {
    @baskets[client].held is some(held) and @now < held.until and held.priced.codes.has(code)
  })

  Set.of(clients.map(client => @purchase(client)))
    .keys()
    .filter(((shopper, id)) => not @coupons[(shopper, code)].spent_on.has(id))
}

fn Shop.ordered(self, code: Name) -> Int {
  Set.of(shoppers).keys().sum(shopper => @coupons[(shopper, code)].spent_on.size)
}

// A coupon as it is to a cart, while the purchases of `others` keep places.
fn Shop.present(self, shopper: Name, code: Name, others: [Purchase]) -> Presented {
  uses = others.count(other => other.0 == shopper)
  supply = @announced.get(code).map(it => Supply {
    is_withdrawn: it.is_withdrawn,
    places_left: it.limit - @ordered(code),
    kept: Kept { places: others.size, uses },
  })

  Presented { code, coupon: @coupons[(shopper, code)], supply }
}

fn Shop.quote(edit self, client: Text) -> Text {
  basket = copy @baskets[client]
  if @now >= basket.until { return "ERR expired offers" }
  if basket.goods.is_empty() { return "ERR empty" }
  coupons = basket.codes.map(code => {
    @present(basket.shopper, code, @keepers(code).filter(other => other != @purchase(client)))
  })

  priced = model.price(basket.show, basket.goods, coupons, @now)
  @baskets[client].held = Held { priced, until: @now + 60s }
  priced.reply
}

fn Shop.commit(edit self, client: Text) -> (Text, Text) {
  Basket { shopper, id, revision, held, .. } = copy @baskets[client]
  Held { priced, until } = held else return ("COMMIT 0", "ERR no_quote")
  request = "COMMIT {priced.receipt.total()}"
  if @now >= until { return (request, "ERR expired quote") }
  if @sales.has((shopper, id)) { return (request, "ERR exists {id}") }
  for code in priced.codes {
    coupon = @coupons[(shopper, code)]
    if coupon.spent_on.size == coupon.uses { return (request, "ERR spent {code}") }
  }

  for code in priced.codes { @coupons[(shopper, code)].spent_on.push(id) }
  @sales[(shopper, id)] = Sale { receipt: priced.receipt, revision }
  @baskets.swap_remove(client)
  (request, "OK {priced.receipt.total()}")
}

// ## Returns, limits and records
// These use the host's connection, which has no cart.

fn ask(request: Str, reply: Str) -> Exchange { Exchange { connection: "host", request, reply } }

pub fn Shop.send_back(edit self, edit rng: random.Rng) -> List<Exchange> {
  if @sales.is_empty() { return [] }
  (shopper, order_id) = pick(edit rng, @sales.keys())
  var sale = copy @sales[(shopper, order_id)]
  id = "r{sale.returned.size}"
  var exchanges: List<Exchange> = [ask("RETURN {shopper} {order_id} {id}", "OK")], cents = 0
  for _ in 0..2 {
    at = rng.below(sale.receipt.lines.size)
    if sale.returned.has(at) {
      exchanges.push(ask("ITEM {at + 1}", "ERR returned {at + 1}"))
    } else {
      sale.returned[at] = id
      cents += sale.receipt.lines[at].paid
      exchanges.push(ask("ITEM {at + 1}", "OK {cents}"))
    }
  }

  var reply = "OK {cents}"
  if not sale.returned.values().has(id) {
    reply = "ERR empty"
  } else if sale.owes_gift() {
    reply = "ERR gift {sale.receipt.lines.size}"
  } else {
    @sales[(shopper, order_id)] = sale
  }

  exchanges + [ask("REFUND", reply), ask("ABORT", "OK")]
}

fn Sale.owes_gift(self) -> Bool {
  var lacking = @receipt.gift_spend else return false
  for at, line in @receipt.lines {
    if not @returned.has(at) { lacking -= line.counts_as }
  }

  lacking > 0 and not @returned.has(@receipt.lines.size - 1)
}

pub fn Shop.set_limit(edit self, edit rng: random.Rng) -> Exchange {
  (code, limit) = (pick(edit rng, ["X", "X", "Y"]), pick(edit rng, [1, 1, 2, 3]))
  request = "LIMIT {code} {limit}"
  if @ordered(code) + @keepers(code).size > limit { return ask(request, "ERR in_use {code}") }
  @announced[code].limit = limit
  ask(request, "OK")
}

pub fn Shop.watch_codes(self) -> List<Exchange> {
  @announced.map((code, it) => {
    reasons = model.obstacles(@present("ann", code, []), @now)
    state = reasons.first_where(reason => reason is not "spent" | "held") else "usable"
    (ordered, held) = (@ordered(code), @keepers(code).size)
    ask("CODE {code}", "OK {state} {ordered} {held} {it.limit - ordered - held}")
  })
}

// Asks for every order, coupon and show code.
pub fn Shop.audit(self) -> List<Exchange> {
  @sales.map(((shopper, id), sale) => ask("ORDER {shopper} {id}", sale.record()))
    + @coupons.map(
      ((shopper, code), _) => ask("COUPON {shopper} {code}", @coupon_record(shopper, code))
    )
    + @watch_codes()
}

fn Sale.record(self) -> Text {
  var text = @receipt.breakdown(), refunded = 0
  for at in @returned.keys().sorted() {
    text.add("returned {at + 1} {@returned[at]}\n")
    refunded += @receipt.lines[at].paid
  }

  "{text}offers {@revision}\nOK {@receipt.total()} {refunded}"
}

fn Shop.coupon_record(self, shopper: Name, code: Name) -> Text {
  coupon = @coupons[(shopper, code)]
  left = coupon.uses - coupon.spent_on.size
  reasons = model.obstacles(@present(shopper, code, []), @now)
  status = reasons.first() else "usable"
  coupon.spent_on.map(id => "order {id}\n").join("") + "OK {status} {left}"
}

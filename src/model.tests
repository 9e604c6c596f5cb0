// A slow, plain model of how a cart is priced, written from README.md and NOTES.md. It shares the
// code's types but calls none of its functions, so that one slip can't be in both.
import random
import ./offers { Offers, Product, Promotion }
import ./units { Name }

// The promotions are in the order in which the host set them.
pub data Show { products: Map<Name, Product>, promotions: List<(Name, Promotion)> }

pub data Line { sku: Name, product: Product, paid: Int, shares: Text = "" }
pub data Receipt { lines: List<Line> = [], discounts: List<Text> = [] }

// ## Receipts

fn Receipt.add(edit self, show: Show, sku: Name) {
  product = show.products[sku]
  @lines.push(Line { sku, product, paid: product.price })
}

fn Receipt.everything(self) -> List<Int> { List.filled_by(@lines.size, at => at) }

fn Receipt.cost(self, positions: [Int]) -> Int { positions.sum(at => @lines[at].paid) }

pub fn Receipt.total(self) -> Int { @cost(@everything()) }

// The shares so far always come to their exact proportion, rounded down.
fn Receipt.take_off(edit self, label: Str, cents: Int, positions: [Int]) {
  @discounts.push("{label} {cents}")
  if cents == 0 { return }

  whole = @cost(positions)
  var cost_so_far = 0, given = 0
  for at in positions.sorted() {
    cost_so_far += @lines[at].paid
    share = cents * cost_so_far / whole - given
    given += share
    @lines[at].paid -= share
    if share > 0 { @lines[at].shares.add(" {@discounts.size}:{share}") }
  }
}

pub fn Receipt.breakdown(self) -> Text {
  var text = ""
  for at, line in @lines {
    text.add("item {at + 1} {line.sku} {line.product.price} {line.paid}{line.shares}\n")
  }

  for at, discount in @discounts { text.add("discount {at + 1} {discount}\n") }

  text
}

// ## Promotions

// Returns the promotion with the highest score, or at a tie the one whose name sorts first.
fn best(show: Show, score: fn(Name, Promotion) -> Int?) -> (Name, Promotion)? {
  var winner: (Name, Promotion)? = none, highest = -1
  for (name, promotion) in show.promotions.sorted_by(((name, _)) => name[..]) {
    if score(name, promotion) is some(points) and points > highest {
      winner = (name, promotion)
      highest = points
    }
  }

  winner
}

fn saving(show: Show, price: Int, skus: [Name]) -> Int {
  skus.sum(sku => Int(show.products[sku].price)) - price
}

fn with_bundles(show: Show, goods: [Name]) -> Receipt {
  var receipt = Receipt {}
  for sku in goods.sorted() { receipt.add(show, sku) }

  var loose = receipt.everything(), tried = List<Name>()
  loop {
    next = best(show, (name, promotion) => match promotion {
      :bundle(price, skus) if saving(show, price, skus) > 0 and not tried.has(name) =>
        saving(show, price, skus)
      else => none
    })

    some((name, :bundle(price, skus))) = next else return receipt
    tried.push(name)
    var times = goods.size
    for sku in skus {
      in_stock = loose.count(at => receipt.lines[at].sku == sku)
      times = min(times, in_stock / skus.count(other => other == sku))
    }

    var bundled = List<Int>()
    for _ in 0..times {
      for sku in skus {
        first = loose.find_where(at => receipt.lines[at].sku == sku) else panic("it was counted")
        bundled.push(loose.remove(first))
      }
    }

    if times > 0 {
      receipt.take_off("bundle {name}", times * saving(show, price, skus), bundled)
    }
  }
}

pub fn before_coupons(show: Show, goods: [Name]) -> Receipt {
  var receipt = with_bundles(show, goods)
  spend = receipt.total()
  threshold = best(show, (_, promotion) => match promotion {
    :threshold(needed, off) if spend >= needed => Int(off)
    else => none
  })

  if threshold is some((name, :threshold(_, off))) and off > 0 and spend > 0 {
    receipt.take_off("threshold {name}", min(off, spend), receipt.everything())
  }

  receipt
}

pub fn Receipt.add_gift(edit self, show: Show, goods: [Name]) {
  spend = with_bundles(show, goods).total()
  gift = best(show, (_, promotion) => match promotion {
    :gift(needed, _) if spend >= needed => Int(needed)
    else => none
  })

  some((name, :gift(_, sku))) = gift else return
  @add(show, sku)
  @take_off("gift {name}", show.products[sku].price, @everything())
}

// ## Drawing shows
// The amounts are mostly round, so that ties and exact minimums are common.

const catalog: List<Name> = ["soap", "comb", "towel", "lamp", "Zip"]
const categories: List<Name> = ["care", "home", "toys"]

pub fn pick<T: Copy>(edit rng: random.Rng, choices: [T]) -> T { choices[rng.below(choices.size)] }

pub fn draw_cents(edit rng: random.Rng, hundreds: Int) -> Int {
  100 * rng.below(hundreds + 1) + pick(edit rng, [0, 0, 0, 0, 0, 0, 1, 99])
}

fn draw_skus(edit rng: random.Rng, most: Int) -> List<Name> {
  List.filled_by(1 + rng.below(most), _ => pick(edit rng, catalog))
}

pub fn draw_goods(edit rng: random.Rng) -> List<Name> { draw_skus(edit rng, 12) }

pub fn draw_show(edit rng: random.Rng) -> Show {
  var show = Show { products: Map(), promotions: [] }
  for sku in catalog {
    show.products[sku] = Product {
      category: pick(edit rng, categories),
      price: draw_cents(edit rng, 4),
    }
  }

  var names: List<Name> = ["a", "ab", "b", "B", "c-10", "c-9", "d", "e", "f", "g"]
  rng.shuffle(edit names)
  for name in names[..rng.below(names.size + 1)] {
    show.promotions.push(
      (
        name,
        match rng.below(4) {
          0 => :threshold(draw_cents(edit rng, 10), draw_cents(edit rng, 3))
          1 => :gift(draw_cents(edit rng, 10), pick(edit rng, catalog))
          else => :bundle(draw_cents(edit rng, 4), draw_skus(edit rng, 3))
        },
      )
    )
  }

  show
}

// The same show, for the real code.
pub fn Show.offers(self) -> Offers {
  var offers = Offers()
  for sku, product in @products { offers.set_product(sku, product) }
  for (name, promotion) in @promotions { offers.set_promotion(name, promotion) }
  offers
}

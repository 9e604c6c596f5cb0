// Parses a line into a request. README.md lists the commands.
import ./carts { Quantity }
import ./coupons { Benefit, Limit, Percent, Terms, Uses }
import ./offers { BundleContents, Product, Promotion }
import ./orders { ReturnRequest }
import ./purchases { Purchase }
import ./rejection { reject }
import ./units { Amount, Name }

type LifetimeSeconds = Int where 1 <= it <= 10 * 366 * 24 * 60 * 60

pub data Issue { shopper: Name, code: Name, terms: Terms, uses: Uses, lifetime: Duration? }
pub data Announce { code: Name, terms: Terms, uses: Uses, lifetime: Duration?, limit: Limit }

pub type DraftCommand =
  | set_product(sku: Name, product: Product)
  | delist(sku: Name)
  | set_promotion(name: Name, promotion: Promotion)
  | end_promotion(name: Name)

pub type CartCommand =
  | add(sku: Name, quantity: Quantity)
  | remove(sku: Name)
  | apply(code: Name)
  | unapply(code: Name)

pub type Request =
  | issue(Issue)
  | announce(Announce)
  | withdraw(code: Name)
  | set_limit(code: Name, limit: Limit)
  | list_offers
  | begin_edit
  | draft(DraftCommand)
  | publish
  | begin_cart(Purchase)
  | cart(CartCommand)
  | quote
  | commit(total: Int)
  | begin_return(ReturnRequest)
  | return_item(position: Size)
  | refund
  | show_coupon(shopper: Name, code: Name)
  | show_code(code: Name)
  | show_order(Purchase)
  | abort

pub fn parse(line: [u8]) -> Request {
  words = (line.utf8() else reject(:unknown)).words().list()
  match words {
    ["ISSUE", shopper, code, benefit, ..] => :issue(parse_issue(shopper, code, benefit, words[4..]))
    ["ANNOUNCE", code, benefit, ..] => :announce(parse_announce(code, benefit, words[3..]))
    ["WITHDRAW", code] => :withdraw(parse_name(code))
    ["LIMIT", code, count] => :set_limit(parse_name(code), parse_limit(count))
    ["OFFERS"] => :list_offers
    ["EDIT"] => :begin_edit
    ["PRODUCT", sku, category, price] => {
      product = Product { category: parse_name(category), price: parse_amount(price) }
      :draft(:set_product(parse_name(sku), product))
    }
    ["DELIST", sku] => :draft(:delist(parse_name(sku)))
    ["BUNDLE", name, price, ..] => {
      skus = BundleContents.of(words[3..].map(sku => parse_name(sku))) else reject(:syntax)
      set_promotion(name, :bundle(parse_amount(price), skus))
    }
    ["THRESHOLD", name, spend, off] =>
      set_promotion(name, :threshold(parse_amount(spend), parse_amount(off)))
    ["GIFT", name, spend, sku] => set_promotion(name, :gift(parse_amount(spend), parse_name(sku)))
    ["END", name] => :draft(:end_promotion(parse_name(name)))
    ["PUBLISH"] => :publish
    ["CART", shopper, order_id] => :begin_cart(parse_purchase(shopper, order_id))
    ["ADD", sku, quantity] =>
      :cart(:add(parse_name(sku), Quantity.of(parse_number(quantity)) else reject(:syntax)))
    ["REMOVE", sku] => :cart(:remove(parse_name(sku)))
    ["APPLY", code] => :cart(:apply(parse_name(code)))
    ["UNAPPLY", code] => :cart(:unapply(parse_name(code)))
    ["QUOTE"] => :quote
    ["COMMIT", total] => :commit(parse_number(total))
    ["RETURN", shopper, order_id, id] => :begin_return(ReturnRequest {
      purchase: parse_purchase(shopper, order_id),
      id: parse_name(id),
    })
    ["ITEM", number] => :return_item(Size.of(parse_number(number) - 1) else reject(:syntax))
    ["REFUND"] => :refund
    ["COUPON", shopper, code] => :show_coupon(parse_name(shopper), parse_name(code))
    ["CODE", code] => :show_code(parse_name(code))
    ["ORDER", shopper, order_id] => :show_order(parse_purchase(shopper, order_id))
    ["ABORT"] => :abort
    [word, ..] if is_command(word) => reject(:syntax)
    else => reject(:unknown)
  }
}

fn is_command(word: Str) -> Bool {
  word is "ISSUE" | "OFFERS" | "EDIT" | "PRODUCT" | "DELIST" | "BUNDLE" | "THRESHOLD" | "GIFT"
    | "END" | "PUBLISH" | "CART" | "ADD" | "REMOVE" | "APPLY" | "UNAPPLY" | "QUOTE" | "COMMIT"
    | "RETURN" | "ITEM" | "REFUND" | "COUPON" | "ORDER" | "ABORT" | "ANNOUNCE" | "WITHDRAW" | "CODE"
    | "LIMIT"
}

fn set_promotion(name: Str, promotion: Promotion) -> Request {
  :draft(:set_promotion(parse_name(name), promotion))
}

fn parse_purchase(shopper: Str, order_id: Str) -> Purchase {
  Purchase { shopper: parse_name(shopper), order_id: parse_name(order_id) }
}

fn parse_issue(shopper: Str, code: Str, benefit: Str, options: [Str]) -> Issue {
  (terms, uses, lifetime) = parse_coupon(benefit, options)
  Issue { shopper: parse_name(shopper), code: parse_name(code), terms, uses, lifetime }
}

fn parse_announce(code: Str, benefit: Str, options: [Str]) -> Announce {
  [count] = options.filter_map(option => option.strip_prefix("limit=")) else reject(:syntax)
  limit = parse_limit(count)
  others = options.filter(option => not option.starts_with("limit="))
  (terms, uses, lifetime) = parse_coupon(benefit, others)
  Announce { code: parse_name(code), terms, uses, lifetime, limit }
}

// Returns the terms, the number of uses and the lifetime.
fn parse_coupon(benefit: Str, options: [Str]) -> (Terms, Uses, Duration?) {
  var terms = Terms { benefit: parse_benefit(benefit) }
  var uses: Uses = 1, lifetime: Duration? = none, seen = Set<Text>()
  for option in options {
    (key, value) = option.cut('=')
    if not seen.add(key) { reject(:syntax) }
    match (key, value) {
      ("cap", some(cents)) => {
        :percent_off(percent, _) = terms.benefit else reject(:syntax)
        terms.benefit = :percent_off(percent, parse_amount(cents))
      }
      ("on", some(category)) => terms.category = parse_name(category)
      ("min", some(cents)) => terms.min_spend = parse_amount(cents)
      ("group", some(group)) => terms.group = parse_name(group)
      ("solo", none) => terms.is_solo = true
      ("uses", some(count)) => uses = Uses.of(parse_number(count)) else reject(:syntax)
      ("for", some(seconds)) => lifetime = parse_lifetime(seconds)
      else => reject(:syntax)
    }
  }

  (terms, uses, lifetime)
}

fn parse_benefit(word: Str) -> Benefit {
  percent = word.strip_suffix("%") else return :amount_off(parse_amount(word))
  :percent_off(Percent.of(parse_number(percent)) else reject(:syntax), none)
}

fn parse_lifetime(word: Str) -> Duration {
  Duration.from_seconds(LifetimeSeconds.of(parse_number(word)) else reject(:syntax))
}

fn parse_number(word: Str) -> Int { word.parse_digits(10) else reject(:syntax) }

fn parse_amount(word: Str) -> Amount { Amount.of(parse_number(word)) else reject(:syntax) }

fn parse_limit(word: Str) -> Limit { Limit.of(parse_number(word)) else reject(:syntax) }

fn parse_name(word: Str) -> Name { Name.of(word) else reject(:syntax) }

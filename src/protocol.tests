import ./rejection { Rejection }

test "a coupon's options may come in any order" {
  expect parse("ISSUE ann TEN 10% for=60 solo on=care uses=2 cap=300 group=shop min=900")
    == :issue(Issue {
      shopper: "ann",
      code: "TEN",
      terms: Terms {
        benefit: :percent_off(10, 300),
        category: "care",
        min_spend: 900,
        group: "shop",
        is_solo: true,
      },
      uses: 2,
      lifetime: 60s,
    })
}

test "a malformed coupon is rejected" {
  terms = each(
    "",
    "0%",
    "101%",
    "-5",
    "1.50",
    "10000000001",
    "99999999999999999999",
    "500 cap=100",
    "500 min=1 min=2",
    "500 solo=1",
    "500 uses=0",
    "500 uses=1001",
    "500 for=0",
    "500 on=",
    "500 on=a/b",
    "500 color=red",
  )
  expect parse("ISSUE ann TEN {terms}") fails Rejection { reason: :syntax, .. }
  expect parse("ANNOUNCE TEN {terms} limit=5") fails Rejection { reason: :syntax, .. }
}

test "a show code's limit may come anywhere among a coupon's options" {
  options = each("limit=7 uses=2 cap=300 for=60", "cap=300 limit=7 for=60 uses=2")
  terms = Terms { benefit: :percent_off(10, 300) }
  expect parse("ANNOUNCE TEN 10% {options}")
    == :announce(Announce { code: "TEN", terms, uses: 2, lifetime: 60s, limit: 7 })
}

test "a show code needs one limit, from 1 to 1,000,000, and a coupon takes none" {
  line = each(
    "ANNOUNCE X 500",
    "ANNOUNCE X 500 limit=0",
    "ANNOUNCE X 500 limit=1000001",
    "ANNOUNCE X 500 limit=5 limit=5",
    "ANNOUNCE X 500 limit=5 limit",
    "ANNOUNCE X 500 limit=",
    "ANNOUNCE X limit=5 500",
    "ANNOUNCE",
    "WITHDRAW",
    "LIMIT",
    "LIMIT X -1",
    "LIMIT X limit=5",
    "LIMIT X 5 5",
    "LIMIT X 99999999999999999999",
    "LIMIT a/b 5",
    "CODE X Y",
    "ISSUE bob X 500 limit=5",
  )
  expect parse(line) fails Rejection { reason: :syntax, .. }
}

test "a line that isn't a command is told from a command that's malformed" {
  expect parse(each("", "HELLO", "issue ann TEN 500")) fails Rejection { reason: :unknown, .. }
  expect parse([0xff]) fails Rejection { reason: :unknown, .. }
}

test "counts are checked where they come in" {
  line = each(
    "ADD soap 0",
    "ADD soap 501",
    "ADD soap -1",
    "BUNDLE set 100",
    "BUNDLE set 100{" soap".repeat(21)}",
    "COMMIT",
    "COMMIT -1",
    "CART ann {"x".repeat(65)}",
  )
  expect parse(line) fails Rejection { reason: :syntax, .. }
}

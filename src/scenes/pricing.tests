// What a quote costs, and how it's explained. src/quotes.tests compares many more with a model.
import server/scenarios { wait }
import ./client { quoted_total, send, send_all }
import ./setups { sample_breakdown, sample_cart, with_promotions, with_show }

with scenarios

// ## Explanations

test "a quote has the breakdown, and explains the winner" {
  with_show(() => {
    send_all("shop", sample_cart)
    expect send("shop", "QUOTE") == """
      {sample_breakdown}
      skipped VIP outdone 7800 VIP
      skipped HUGE short 10000
      compared 5
      OK 7600
      """
  })
}

test "a coupon for goods that aren't in the cart is left out" {
  with_show(() => {
    send_all("shop", ["CART ann order-1", "ADD lamp 1", "APPLY CARE20"])
    expect send("shop", "QUOTE").contains("skipped CARE20 no_goods\n")
    expect quoted_total("shop") == "OK 5000"
  })
}

test "a coupon that has expired is left out" {
  with_show(() => {
    send_all("host", ["ISSUE ann FLASH 50% for=30"])
    send_all("shop", ["CART ann order-1", "ADD lamp 1", "APPLY FLASH"])
    expect quoted_total("shop") == "OK 2500"
    wait(30s)
    expect send("shop", "QUOTE").ends_with("skipped FLASH expired\ncompared 1\nOK 5000")
  })
}

// ## Coupons and promotions together

// Quotes one of each SKU, with coupons that are written as they are for ISSUE.
fn quote_with(skus: [Str], coupons: [Str]) -> Text {
  send_all("shop", ["CART ann order-1"])
  for sku in skus { send_all("shop", ["ADD {sku} 1"]) }
  for coupon in coupons {
    send_all("host", ["ISSUE ann {coupon}"])
    send_all("shop", ["APPLY {coupon.cut(' ').0}"])
  }

  send("shop", "QUOTE")
}

test "a capped percentage applies after an uncapped one, whatever its code is" {
  with_promotions([], () => {
    code = each("A", "C")
    expect quote_with(["lamp"], ["{code} 50% cap=2000", "B 50%"]).ends_with("""
      discount 1 coupon B 5000
      discount 2 coupon {code} 2000
      compared 4
      OK 3000
      """)
  })
}

test "of capped percentages, a category's applies first, and then the larger cap" {
  with_promotions([], () => {
    coupons = ["P 50% cap=1000 on=care", "Q 10% cap=500", "R 30% cap=3000", "S 20%"]
    expect quote_with(["lamp", "serum"], coupons).ends_with("""
      discount 1 coupon S 2800
      discount 2 coupon P 1000
      discount 3 coupon R 3000
      discount 4 coupon Q 500
      compared 16
      OK 6700
      """)
  })
}

test "of two amounts that would each pay for the cart, the smaller is spent" {
  with_promotions([], () => {
    expect quote_with(["cream"], ["BIG 9000 group=g", "SMALL 2000 group=g"]).ends_with("""
      discount 1 coupon SMALL 2000
      skipped BIG outdone 0 BIG
      compared 3
      OK 0
      """)
  })
}

test "a coupon's minimum is judged before the threshold" {
  with_promotions(["THRESHOLD t 10000 100"], () => {
    expect quote_with(["lamp"], ["M 3000 min=10000"])
      .starts_with("item 1 lamp 10000 6900 1:100 2:3000\n")
  })
}

test "a coupon is short of what its goods cost after bundles and before the threshold" {
  with_promotions(["THRESHOLD t 10000 100", "BUNDLE duo 5000 serum cream"], () => {
    expect quote_with(["cream", "lamp", "serum"], ["N 500 on=care min=6000"])
      .ends_with("skipped N short 1000\ncompared 1\nOK 14900")
  })
}

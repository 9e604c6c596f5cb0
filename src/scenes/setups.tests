// The servers that scenes in several files begin with.
import server/scenarios
import ../main { with_server }
import ./client { buy_lamp, open_cart, quoted_total, send_all }

// ## Offers

// The server has a lamp and a pouch as revision 1, and no promotions.
pub fn with_lamp_and_pouch(scene: fn()) {
  with_server(() => {
    send_all("host", ["EDIT", "PRODUCT lamp home 10000", "PRODUCT pouch extras 500", "PUBLISH"])
    scene()
  })
}

// The server has four products, and just these promotions.
pub fn with_promotions(promotions: [Str], scene: fn()) {
  with_server(() => {
    send_all("host", [
      "EDIT",
      "PRODUCT lamp home 10000",
      "PRODUCT serum care 4000",
      "PRODUCT cream care 2000",
      "PRODUCT pouch extras 5000",
    ])
    send_all("host", promotions + ["PUBLISH"])
    scene()
  })
}

// ## README.md's example

// The server has the offers and coupons of README.md's example.
pub fn with_show(scene: fn()) {
  with_server(() => {
    send_all("host", [
      "EDIT",
      "PRODUCT serum care 4000",
      "PRODUCT cream care 2000",
      "PRODUCT lamp home 5000",
      "PRODUCT pouch extras 500",
      "BUNDLE duo 5000 serum cream",
      "THRESHOLD big 10000 1000",
      "GIFT thanks 8000 pouch",
      "PUBLISH",
      "ISSUE ann CARE20 20% on=care",
      "ISSUE ann FIVE 500 min=5000",
      "ISSUE ann VIP 1200 solo",
      "ISSUE ann HUGE 5000 min=20000",
    ])
    scene()
  })
}

pub const sample_cart: List<Str> = [
  "CART ann order-1", "ADD serum 1", "ADD cream 1", "ADD lamp 1", "APPLY VIP", "APPLY FIVE",
  "APPLY CARE20", "APPLY HUGE",
]

pub const sample_breakdown = """
  item 1 cream 2000 1127 1:333 2:166 3:300 4:74
  item 2 lamp 5000 4223 2:500 4:277
  item 3 serum 4000 2250 1:667 2:334 3:600 4:149
  item 4 pouch 500 0 5:500
  discount 1 bundle duo 1000
  discount 2 threshold big 1000
  discount 3 coupon CARE20 900
  discount 4 coupon FIVE 500
  discount 5 gift thanks 500
  """

pub fn with_order(scene: fn()) {
  with_show(() => {
    send_all("shop", sample_cart + ["QUOTE", "COMMIT 7600"])
    scene()
  })
}

// ## Places of show codes

// Ann's cart, o1, keeps the only place of LAST. Bob's, o2, wants it too.
pub fn with_last_place_kept(scene: fn()) {
  with_promotions([], () => {
    send_all("host", ["ANNOUNCE LAST 1000 limit=1"])
    open_cart("ann", "o1", "lamp", ["LAST"])
    open_cart("bob", "o2", "lamp", ["LAST"])
    expect quoted_total("o1") == "OK 9000"
    scene()
  })
}

// Of LIVE's five places, Ann and Bob have ordered two, and Cat's cart, o3, keeps one.
pub fn with_three_places_taken(scene: fn()) {
  with_promotions([], () => {
    send_all("host", ["ANNOUNCE LIVE 20% limit=5"])
    buy_lamp("ann", "o1", "LIVE", 8_000)
    buy_lamp("bob", "o2", "LIVE", 8_000)
    open_cart("cat", "o3", "lamp", ["LIVE"])
    expect quoted_total("o3") == "OK 8000"
    scene()
  })
}

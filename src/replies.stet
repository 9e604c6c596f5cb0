// The replies of several lines. Only the last line of a reply begins with OK.
import ./offers { Offers }

pub fn list_offers(offers: Offers) -> Text {
  var text = ""
  for sku, product in offers.products {
    text.add("product {sku} {product.category} {product.price}\n")
  }

  for name, promotion in offers.promotions {
    text.add(match promotion {
      :bundle(price, skus) => "bundle {name} {price} {skus.join(" ")}\n"
      :threshold(spend, off) => "threshold {name} {spend} {off}\n"
      :gift(spend, sku) => "gift {name} {spend} {sku}\n"
    })
  }

  text + "OK {offers.revision}"
}

// The products and promotions that are on sale in the show at one time.
import server/store
import ./rejection { reject }
import ./units { Amount, Name }

pub const max_products = 10_000
pub const max_promotions = 200

pub data Product { category: Name, price: Amount }

// A SKU is repeated if the bundle has several of it.
pub type BundleContents = List<Name> where 1 <= it.size <= 20

pub type Promotion =
  | bundle(price: Amount, skus: BundleContents)
  | threshold(spend: Amount, off: Amount)
  | gift(spend: Amount, sku: Name)

// The methods see to it that a promotion names only products that are listed.
pub type Offers {
  pub revision: Int = 0,
  pub readonly products: Map<Name, Product> = Map(),
  pub readonly promotions: Map<Name, Promotion> = Map(),
}

pub Offers is store.Row

pub fn Offers.new() -> Offers { Offers {} }

fn Promotion.skus(self) -> List<Name> {
  match self {
    :bundle(_, skus) => skus
    :threshold(_, _) => []
    :gift(_, sku) => [sku]
  }
}

pub fn Offers.set_product(edit self, sku: Name, product: Product) {
  if @products.size >= max_products and not @products.has(sku) { reject(:too_many) }
  @products[sku] = product
}

pub fn Offers.delist(edit self, sku: Name) {
  for name, promotion in @promotions {
    if promotion.skus().has(sku) { reject(:in_use, name) }
  }

  if @products.swap_remove(sku) is none { reject(:missing, sku) }
}

pub fn Offers.set_promotion(edit self, name: Name, promotion: Promotion) {
  for sku in promotion.skus() {
    if not @products.has(sku) { reject(:missing, sku) }
  }

  if @promotions.size >= max_promotions and not @promotions.has(name) { reject(:too_many) }
  @promotions[name] = promotion
}

pub fn Offers.end_promotion(edit self, name: Name) {
  if @promotions.swap_remove(name) is none { reject(:missing, name) }
}

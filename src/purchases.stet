// What a cart, its order and that order's returns are all known by.
import ./units { Name }

// Carts with the same shopper and order id are one purchase, as a retry and its first try are. A
// purchase has one order at most.
pub data Purchase { shopper: Name, order_id: Name }

// The store can only walk by the first parts of a key if it's a tuple.
pub type PurchaseKey = (Name, Name)

pub fn Purchase.key(self) -> PurchaseKey { (@shopper, @order_id) }

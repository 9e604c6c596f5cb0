# Notes

## Rules that must always hold
1. No permitted combination of my coupons is cheaper than my quote.
2. Renaming my coupons never changes my total.
3. A threshold never puts my coupon below its minimum.
4. My items' prices add up exactly to what I'm charged, and each discount is spread only over the items that it covers.
5. I'm never sent a quote whose hold is already over. I'm charged what I was quoted, at the offers that my cart pinned, and only once for an order.
6. My coupon keeps the terms and expiry that it was issued with. An order takes one of its uses at most, and none is spent for nothing. A single-use coupon is spent once, even when two carts hold it.
7. My refunds never exceed what I was charged, and no item is refunded twice.
8. A new order's gift never refunds money, and I keep it only while the goods that I keep reach its spend.
9. A show code is never on more orders than its limit, or on more of one shopper's orders than its uses, even in a rush or after a crash. It never gets a place back from an order.
10. While my quote is held, its place is my purchase's. No other purchase and no lower limit can take it, and my retry never loses it to my own first try.
11. A show code means one thing. It's never also a coupon that was issued, and is never announced again. Its terms, expiry and uses for each shopper never change, and a withdrawal is for good.
12. An order, a refund or a new limit that was confirmed is never lost, even in a crash, and none is ever half saved.
13. Only the host changes the offers, issues coupons, announces or withdraws show codes, or changes their limits.
14. A cart that can't buy anything doesn't keep the host from changing a price.
15. However many orders have been taken, the host can stop a code and I can return what I bought, and every request gets a reply.

## Other rules

### Pricing
- A quote compares only the coupons that were added to the cart, and not every coupon that the shopper has.
- Ties between bundles, thresholds or gifts go to the name that sorts first. Thresholds are compared by their full amounts, even if the goods cost less. A bundle that saves nothing is ignored.
- A bundle is made from the first items on the bill that aren't in another.
- Between combinations with the same price and number of coupons, the one that does without the coupon that would apply last wins.
- A threshold or a coupon that's worth more than its goods takes off only what they cost, and the rest is lost.
- A share's fraction of a cent is carried to the next item on the bill that the discount covers.
- A bill lists its items by SKU, with the gift last, whatever order they were added in.
- A coupon that's spent or expired, or a show code that isn't available, can still be added to a cart. The quote gives that as its reason, even if the cart has no goods for it. It lists these before the others that it left out, each in the order they were added.

### Carts
- A held quote doesn't reserve the shopper's own coupons. Two carts can quote with one coupon, and the first to commit gets it.
- A held quote is honored even if one of its coupons expires, or its pin runs out, during the hold.
- Once a cart's pin has run out it can't be quoted, and the shop has to abort it and begin a new cart. It can still be changed during its hold, but that drops the quote, so it's the last change.
- A cart whose purchase already has an order is quoted as any cart is, so a code that the order used up is `skipped … spent`, and its COMMIT gets `ERR exists`. It keeps no second place of a show code that the order has, but it does keep a place of one that the order doesn't have.
- An issued coupon's code and an order id belong to one shopper, and can't be used again for that shopper. A return id belongs to one order.

### Show codes
- Each new quote begins the 60 seconds again, so a cart can keep a place for as long as its pin lets it be quoted.
- A place that comes free goes to the next cart that's quoted. There's no waiting line.
- Of two LIMITs for one code, the one that's saved last stands.

### Offers
- A promotion replaces any other of the same name, and a product can't be delisted while a promotion names it.
- A draft can't be published if other offers were published since its EDIT. The host has to abort it and begin again.
- OFFERS shows the current offers, even in a cart that pinned earlier ones.

### Returns
- ITEM is never refused for a gift. REFUND gives `ERR exists` or `ERR returned` ahead of `ERR gift`.
- There's no deadline for a return.

### Memory
- When memory is full, a new order is refused at its QUOTE, so that a held quote can nearly always be committed. ISSUE, ANNOUNCE and COMMIT give their other errors, such as `ERR exists`, ahead of that refusal.
- What an order's returns didn't use of the memory that was set aside for them is free for new orders after the next restart.
- EDIT takes no memory, and isn't refused for want of it. A draft is changed only while there's memory to publish it, and to publish each other draft that's been changed, so with 256 MB about 16 drafts of the largest catalog fit. A draft's refusal comes at once.

### Connections
- A public address gets 30 wrong tokens of any length, and then one more every 2 seconds. A right token always signs in.
- A connection is closed after 15 minutes of silence, or 30 seconds if it hasn't signed in.

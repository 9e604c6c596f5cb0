# Notes

## Open questions
- **What should a cart be quoted once its purchase has an order?** The ticket doesn't say. It's quoted as any cart is, so a code that the order used up is `skipped … spent`, but it keeps no second place of a code that the order has. Its COMMIT gets `ERR exists`, so nobody is charged that total.

## Rules that must always hold
1. No permitted combination of my coupons is cheaper than my quote.
2. My items' prices add up exactly to what I'm charged, and each discount is spread only over the items that it covers.
3. My refunds never exceed what I was charged, and no item is refunded twice.
4. A single-use coupon is spent once, even when two carts hold it, and none is spent for nothing.
5. I'm charged what I was quoted, at the offers that my cart pinned, and only once for an order.
6. An order or a refund that was confirmed is never lost, and none is ever half saved.
7. Only the host changes the offers, issues coupons, announces or withdraws show codes, or changes their limits.
8. My coupon's terms and expiry never change once it's issued, and an order takes one of its uses at most.
9. A new order's gift never refunds money, and I keep it only while the goods that I keep reach its spend.
10. Renaming my coupons never changes my total.
11. A threshold never puts my coupon below its minimum.
12. A show code is never on more orders than its limit, or on more of one shopper's orders than its uses, even in a rush or after a crash.
13. While my quote is held, no other purchase can take its place, and nor can a lower limit.
14. A code means one thing: a show code is never also a coupon that was issued, and is never announced again.
15. A show code's terms, expiry and uses for each shopper never change, it never gets a place back from an order, and a withdrawal is for good.
16. A new limit that was confirmed survives a crash.
17. I'm never sent a quote whose hold is already over.
18. A cart that can't buy anything doesn't keep the host from changing a price.
19. My retry never loses a show code to my own first try.
20. However many orders have been taken, the host can stop a code and I can return what I bought, and every request gets a reply.

## Other rules
- The shop's own backend connects, and is trusted to name the shopper.
- A quote compares only the coupons that were added to the cart, and not every coupon that the shopper has.
- A held quote holds the price, and doesn't reserve the shopper's own coupons. Two carts can quote with one coupon, and the first to commit gets it.
- A held quote keeps a place and one of the shopper's uses of each show code on its bill, and of no other. It lets go of them when the hold runs out, the cart changes or is aborted, the connection drops or the server restarts, and never by a rejected request.
- If an order doesn't have a show code, another held quote of the same purchase still keeps that place, though it can't be committed.
- Each new quote begins the 60 seconds again, so a cart can keep a place for as long as its pin lets it be quoted.
- A place that comes free goes to the next cart that's quoted. There's no waiting line.
- A LIMIT below the places that are ordered or held gets `ERR in_use` and changes nothing.
- A limit can be lowered to exactly the places that are ordered or held, even if the code is withdrawn or expired. A hold that has run out doesn't count.
- Of two LIMITs for one code, the one that's saved last stands.
- When memory is full, a new order is refused at its QUOTE, so that a held quote can nearly always be committed. ISSUE, ANNOUNCE and COMMIT give their other errors, such as `ERR exists`, ahead of that refusal.
- What an order's returns didn't use of the memory that was set aside for them is free for new orders after the next restart.
- A bundle always applies, and its price is what counts toward every minimum: a coupon's, a threshold's and a gift's.
- Bundles are chosen one at a time, and aren't packed in the cheapest way.
- A return reprices nothing, even if it breaks up a bundle or takes the order below a threshold, and it gives back no coupon, and no place or use of a show code.
- Orders are kept forever, in memory.
- A cart whose pin has run out can still be changed during its hold. That drops the quote, so it's the last change.
- A held quote is honored even if one of its coupons expires or is withdrawn, or its pin runs out, during the hold.
- Once a cart's pin has run out it can't be quoted, and the shop has to abort it and begin a new cart.
- An issued coupon's code and an order id belong to one shopper, and can't be used again for that shopper. A return id belongs to one order.
- A coupon that's spent or expired, or a show code that isn't available, can still be added to a cart. The quote says why it was left out.
- Ties between bundles, thresholds or gifts go to the name that sorts first. Thresholds are compared by their full amounts, even if the goods cost less. A bundle that saves nothing is ignored.
- Between combinations with the same price and number of coupons, the one that does without the coupon that would apply last wins.
- A quote lists the coupons and show codes that aren't available before the others that it left out, each in the order they were added. The reason is the first that's true of `spent`, `withdrawn`, `expired`, `sold_out` and `held`, even if the cart has no goods for that code.
- A threshold or a coupon that's worth more than its goods takes off only what they cost, and the rest is lost.
- A share's fraction of a cent is carried to the next item on the bill that the discount covers.
- A bundle is made from the first items on the bill that aren't in another.
- A bill lists its items by SKU, with the gift last, whatever order they were added in.
- A promotion replaces any other of the same name, and a product can't be delisted while a promotion names it.
- A draft can't be published if other offers were published since its EDIT. The host has to abort it and begin again.
- EDIT takes no memory, and isn't refused for want of it. A draft is changed only while there's memory to publish it, and to publish each other draft that's been changed, so with 256 MB about 16 drafts of the largest catalog fit. A refusal comes at once, where QUOTE and COMMIT may wait for memory first.
- OFFERS shows the current offers, even in a cart that pinned earlier ones.
- ITEM is never refused for a gift. REFUND gives `ERR exists` or `ERR returned` ahead of `ERR gift`.
- There's no deadline for a return.
- A public address gets 30 wrong tokens of any length, and then one more every 2 seconds. A right token always signs in.
- A connection is closed after 15 minutes of silence, or 30 seconds if it hasn't signed in.

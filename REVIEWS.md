# Reviews

## 2027-01-07, at bc8c956

**No bug found.** These were tried on the built server:
- 20,000 drawn carts, with bundles, thresholds, gifts, up to 8 coupons and show codes, and prices from 0 to the largest. Each was quoted, committed and returned in parts, and agreed with a model written for this review.
- 60 shop connections that quoted, committed, refunded and hung up while three hosts raised and lowered limits, through 12 kills and stops. All 34,415 confirmed orders were kept, as were the confirmed refunds and limits, and no coupon or code was overspent.
- A hold, a pin and a code's expiry running out on the real clock, with LIMIT before and after a hold's end.
- Strangers, the shop sending the host's commands, odd numbers and bytes, the longest line, a LIMIT cut off by a hang-up, and odd forms of TOKENS.
- A data file that was cut short, changed or removed, a data folder that was replaced while in use or reached through a link, and a second server on one folder. Nothing was lost without an error.
- 64 MB of memory filled with coupons, small orders or the largest orders, and then a refund, LIMIT, WITHDRAW and a restart.

Two things that README.md warns of didn't show up: a connection reset while memory is full, and a tiny threshold that costs a cent. Slow disks and power cuts weren't tried.

### For the owner to decide
Each of these follows from README.md or NOTES.md, so none is counted as a bug, but each could hurt a shopper or the shop. Amounts are in cents.

1. **A return keeps a discount that the remaining goods wouldn't get.** Buy goods of 95,000 and 5,000 with `50% min=100000`, and return the first. The refund is 47,500, so the other has cost 2,500. Anyone can meet a minimum this way. Should a return below a minimum be refused or charged for, as it is for a gift?
2. **A bundle can make a cart dearer.** Two goods of 5,000 with `3000 min=10000` cost 7,000. Once the host bundles them at 9,900, they cost 9,900, with `skipped … short 100`. Should the quote leave out a bundle when that's cheaper?
3. **The same coupons can be cheaper in another order.** Take 20,000 of category x and 10,000 of other goods, with `50% cap=5000 on=x` and `50% cap=100000`. The quote is 12,500, and the other order would give 10,000. Does SPEC.md's "no permitted combination is cheaper" cover the order too?
4. **Bundles aren't packed in the cheapest way.** Four goods of 5,000, with b and c at 7,000, a and b at 8,000, and c and d at 8,000, cost 17,000. The last two bundles would give 16,000.
5. **A retry can lose its show code to its own first try.** With `ANNOUNCE ONE 1000 limit=5`, a cart is quoted 9,000. While that connection is still open, the same shopper and order id on a second connection get `skipped ONE held`, and can commit at 10,000. A shop that retries after a network fault has to notice the new total, and wait up to 60 seconds. Should a cart with the same order id take over the place?
6. **A cart can keep a place for nearly 11 minutes without paying.** One that was quoted every 54 seconds kept a code's only place until it committed at 650 seconds, and another cart got `held` each time. Should quoting again renew a place without limit?
7. **A limit can't always be lowered during a rush.** With an order and a hold on a code, `LIMIT code 1` gets `ERR in_use`, and the old limit goes on admitting carts. The only sure stop is WITHDRAW, which is for good. This is the open question in NOTES.md.
8. **Full memory stops all sales, and the shop may wait to hear it.** With 64 MB, that took about 600 orders of 500 items, or 36,000 small ones beside the largest catalog. Even a QUOTE with no show code can then wait 30 seconds for `ERR unavailable`. Refunds still worked. Nothing removes old orders, so the only cure is more memory.

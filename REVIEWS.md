# Reviews

## 2027-01-07, at bc8c956

**No bug found.** These were tried on the built server:
- 20,000 drawn carts, with bundles, thresholds, gifts, up to 8 coupons and show codes, and prices from 0 to the largest. Each was quoted, committed and returned in parts, and agreed with a model written for this review.
- 60 shop connections that quoted, committed, refunded and hung up while three hosts raised and lowered limits, through 12 kills and stops. All 34,415 confirmed orders were kept, as were the confirmed refunds and limits, and no coupon or code was overspent.
- A hold, a pin and a code's expiry running out on the real clock, with LIMIT before and after a hold's end.
- Strangers, the shop sending the host's commands, odd numbers and bytes, the longest line, a LIMIT cut off by a hang-up, and odd forms of TOKENS.
- A data file that was cut short, changed or removed, a data folder that was replaced while in use or reached through a link, and a second server on one folder. Nothing was lost without an error.
- 64 MB of memory filled with coupons, small orders or the largest orders, and then a refund, LIMIT, WITHDRAW and a restart.

Two things that README.md warns of didn't show up: a connection reset while memory is full, and a tiny threshold that costs a cent. Slow disks and power cuts weren't tried.

### For the owner to decide
Each of these follows from README.md or NOTES.md, so none is counted as a bug, but each could hurt a shopper or the shop. Amounts are in cents.

1. **A return keeps a discount that the remaining goods wouldn't get.** Buy goods of 95,000 and 5,000 with `50% min=100000`, and return the first. The refund is 47,500, so the other has cost 2,500. Anyone can meet a minimum this way. Should a return below a minimum be refused or charged for, as it is for a gift?
2. **A bundle can make a cart dearer.** Two goods of 5,000 with `3000 min=10000` cost 7,000. Once the host bundles them at 9,900, they cost 9,900, with `skipped … short 100`. Should the quote leave out a bundle when that's cheaper?
3. **The same coupons can be cheaper in another order.** Take 20,000 of category x and 10,000 of other goods, with `50% cap=5000 on=x` and `50% cap=100000`. The quote is 12,500, and the other order would give 10,000. Does SPEC.md's "no permitted combination is cheaper" cover the order too?
4. **Bundles aren't packed in the cheapest way.** Four goods of 5,000, with b and c at 7,000, a and b at 8,000, and c and d at 8,000, cost 17,000. The last two bundles would give 16,000.
5. **A retry can lose its show code to its own first try.** With `ANNOUNCE ONE 1000 limit=5`, a cart is quoted 9,000. While that connection is still open, the same shopper and order id on a second connection get `skipped ONE held`, and can commit at 10,000. A shop that retries after a network fault has to notice the new total, and wait up to 60 seconds. Should a cart with the same order id take over the place?
6. **A cart can keep a place for nearly 11 minutes without paying.** One that was quoted every 54 seconds kept a code's only place until it committed at 650 seconds, and another cart got `held` each time. Should quoting again renew a place without limit?
7. **A limit can't always be lowered during a rush.** With an order and a hold on a code, `LIMIT code 1` gets `ERR in_use`, and the old limit goes on admitting carts. The only sure stop is WITHDRAW, which is for good. This is the open question in NOTES.md.
8. **Full memory stops all sales, and the shop may wait to hear it.** With 64 MB, that took about 600 orders of 500 items, or 36,000 small ones beside the largest catalog. Even a QUOTE with no show code can then wait 30 seconds for `ERR unavailable`. Refunds still worked. Nothing removes old orders, so the only cure is more memory.

## 2027-01-07, at 60fcb7e

**One bug found.** This review looked where the last one didn't.

### Bug: WITHDRAW and LIMIT can be reset and do nothing when memory is short
**Input.** Start on an empty folder with `STET_MEMORY=64M`, and send all of this as the host, on one connection:
1. Publish the largest catalog, as `publish_largest_offers` in test/harness.py does.
2. Send `ANNOUNCE Wk 90% limit=5` for each k from 0 to 2,999.
3. Place 280 orders, with the ids 0 to 279. Each is `CART cy id`, `ADD sku 500` of product 9000, QUOTE and COMMIT.
4. For each k from 0, refund one item and withdraw one code: `RETURN cy (k mod 280) rk`, `ITEM (k / 280 + 1)`, `REFUND` and `WITHDRAW Wk`.

**Right answer.** Each WITHDRAW gets `OK` and ends its code. NOTES.md says, "WITHDRAW and LIMIT work even when memory is short."

**What it did.** `WITHDRAW W750` got no reply, and the connection was reset, in four runs out of four. `CODE W750` then gave `OK usable 0 0 5`. The next cart's QUOTE with that code was reset too, and the cart after it bought at 90% off. Four later WITHDRAWs were reset as well. When one was sent again at once, it was reset again, and the third try worked. With `LIMIT Wk 1` in place of WITHDRAW, the same five were reset, and their limits stayed at 5.

It also happened with 128 MB and 708 orders. It didn't with 64 MB and 240 orders, or with 256 MB filled up. In other runs REFUND was reset too. README.md warns of a reset only in COMMIT. Nothing that was confirmed was found to be lost, but the host's way to stop a mistake fails while the shop is still selling.

### What else was tried
These were run on the built server, and gave right answers:
- Syncs that failed, writes that found no room, and syncs that took 3, 25 and 70 seconds, during commits, quotes and LIMIT, and then a kill.
- Data that was written by four earlier versions in turn, with a kill between each. All 1,500 orders read the same after each upgrade, and their refunds came to their charges. The versions from before show codes refuse today's data, with exit code 2.
- 9,000 carts that quoted one show code at once, 2,000 carts of one shopper with one coupon and one code, and 300 of the largest carts with 8 scarce codes.
- A code sold to its largest limit of 1,000,000 orders, at a steady pace, and then a restart, which took 2.5 seconds.
- 3,000 connections that were reset just after QUOTE or COMMIT, a client that closed its sending side early, CR LF, a blank or overlong line among other requests, and a server with only 256 file descriptors.

Real power cuts weren't tried.

### For the owner to decide
These go on from the last review's eight.

9. **Full memory can stop refunds too.** This corrects item 8. With 64 MB filled by 288 orders of 500 items, each was returned whole under an id of 64 characters, and 88 got `ERR unavailable`. README.md's limits don't say so. Should a refund work when memory is short?
10. **Abandoned carts can keep the host from changing a price.** With the largest catalog and one open cart on each revision, the host's next change got `ERR unavailable` at 9 carts with 64 MB, and at 57 with 256 MB. It worked once the shop had aborted them, which the host can't do. Should a cart let go of its offers when its pin runs out?
11. **A quote can run out before it arrives.** With syncs of 70 seconds, a QUOTE with a show code got `OK 9000` after 140 seconds, and the COMMIT that was sent at once got `ERR expired quote`. Should such a QUOTE be refused?
12. **A small memory limit slows checkout long before it's full.** 30 connections placed about 600 one-item orders a second with `STET_MEMORY=64M`, and about 5,700 with no limit set. README.md gives 64 MB as the least for the largest catalog, and doesn't mention this.

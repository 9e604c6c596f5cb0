# Live sale cart pricing

This is a TCP server that prices the carts of a live shopping show, where bundle prices, spending thresholds and gifts change every few minutes. It finds the cheapest permitted mix of a cart's coupons, records what each item cost, and refunds returns from that record. It doesn't move money or count stock.

It has two kinds of client. The *host* runs the show, and publishes the *offers*, which are the products and promotions. The host also gives out coupons, and *show codes*, which any shopper can use until they run out. The *shop* is the storefront's own backend, which is trusted to act for any shopper.

A cart *pins* the current offers for 10 minutes, so its prices don't move while it's filled. Its quote is then *held* for 60 seconds, and committing it in that time places the order and spends the coupons.

[What's proved](#whats-proved) and [what's only tested](#whats-only-tested) are listed near the end.

## Running it

Build the server, and start it with a token for each kind of client and a folder for its data:

    stet build
    TOKENS=host:change-me-0123456789,shop:change-me-9876543210 tmp/main --listen 127.0.0.1:7700 --data data

Use random tokens. One under 16 bytes stops the server from starting, with exit code 2. Keep the port on a private network, since there's no TLS. The server lets in 1,024 connections for each GB of its memory limit, which is `STET_MEMORY` or else the machine's.

Connect with any line client, such as `nc 127.0.0.1 7700`, and sign in within 30 seconds. In this example the host publishes some offers, gives Ann four coupons, buys a cart for her and returns one item. Money is in cents. The lines that you send are marked `>` here. Where no reply is shown, it begins with `OK`.

    > AUTH change-me-0123456789
    > EDIT
    > PRODUCT serum care 4000
    > PRODUCT cream care 2000
    > PRODUCT lamp home 5000
    > PRODUCT pouch extras 500
    > BUNDLE duo 5000 serum cream
    > THRESHOLD big 10000 1000
    > GIFT thanks 8000 pouch
    > PUBLISH
    > ISSUE ann CARE20 20% on=care
    > ISSUE ann FIVE 500 min=5000
    > ISSUE ann VIP 1200 solo
    > ISSUE ann HUGE 5000 min=20000
    > CART ann order-1
    OK 1
    > ADD serum 1
    > ADD cream 1
    > ADD lamp 1
    > APPLY VIP
    > APPLY FIVE
    > APPLY CARE20
    > APPLY HUGE
    > QUOTE
    item 1 cream 2000 1127 1:333 2:166 3:300 4:74
    item 2 lamp 5000 4223 2:500 4:277
    item 3 serum 4000 2250 1:667 2:334 3:600 4:149
    item 4 pouch 500 0 5:500
    discount 1 bundle duo 1000
    discount 2 threshold big 1000
    discount 3 coupon CARE20 900
    discount 4 coupon FIVE 500
    discount 5 gift thanks 500
    skipped VIP outdone 7800 VIP
    skipped HUGE short 10000
    compared 5
    OK 7600
    > COMMIT 7600
    OK 7600
    > RETURN ann order-1 return-1
    OK
    > ITEM 3
    OK 2250
    > REFUND
    ERR gift 4
    > ITEM 4
    OK 2250
    > REFUND
    OK 2250

Each `item` line has the list price, what's paid, and the item's share of each numbered discount. So the serum lists at 4,000, costs 2,250 and refunds 2,250. The `skipped` lines say why two coupons were left out. The first REFUND is refused because the goods that Ann would keep no longer earn the gift, so item 4 has to come back too.

## How a cart is priced

1. **Bundles** are made as often as they fit, starting with the one that saves most. An item is in one bundle at most.
2. **One threshold** applies: of those that the goods reach after bundles, the one that takes off most.
3. **Coupons.** A combination is permitted if each coupon's goods meet its minimum spend after bundles and before the threshold, no two share a group, and a solo coupon is alone. They apply in three stages: uncapped percentages, capped percentages, and then amounts. Within a stage, a category's coupons go before the whole cart's, then the larger cap goes first, then the smaller percentage or amount, and only then does the code decide. Each applies to what its goods still cost, and a percentage is rounded down. Every permitted combination is priced and the cheapest wins, or at an equal price the one with fewest coupons.
4. **One gift** is added: the one with the highest spend that the goods reach after bundles. Its discount covers only the gift, so it costs nothing and refunds nothing.

Each discount is spread over the items that it covers, in proportion to what they still cost.

## Returns

Each item refunds what the breakdown says was paid for it. A gift has to come back, in the same return or an earlier one, if the goods that are still kept would be below its spend. Those count at their list prices less their recorded bundle shares, and the spend is the one that the order was placed under.

## Show codes

`ANNOUNCE LIVE 20% limit=500` makes a code that any shopper can APPLY, at once and even in an open cart. It's priced like any other coupon. It has 500 *places*, and each order takes one, along with one of that shopper's `uses`. A return gives back neither. A code that was ever announced can't be announced again or issued, and one that was ever issued can't be announced.

A quote that uses the code keeps a place and a use for as long as it's held. They're freed when the hold runs out, the cart changes or is aborted, the connection drops or the server restarts. A cart that quotes again keeps them only if the new quote uses the code.

Carts with the same shopper and order id are one *purchase*, as a retry and its first try are. They share one place and one use, which CODE and LIMIT count once, and which are kept for as long as any of their held quotes uses the code. The first to commit gets the order, which takes that place if it has the code, and the others get `ERR exists`.

A quote leaves out a code that isn't available, with the first of these reasons that's true:

1. `spent`: this shopper's orders have taken all of their uses.
2. `withdrawn`: the host has ended it. Quotes that were already held are honored.
3. `expired`.
4. `sold_out`: orders have taken every place.
5. `held`: other purchases keep all the remaining places, or all of this shopper's remaining uses. It may come free.

`LIMIT LIVE 700` makes 700 the code's total of places, and changes nothing else about it. It works at once, and an open cart gets a new place at its next quote. A limit can go down as far as the places that are ordered or held, which are CODE's first two numbers. A lower one gets `ERR in_use LIVE` and changes nothing, since an order stands and a held quote is honored. To stop a code at once, WITHDRAW it.

## Limits

- **Only the one order of coupons is tried,** and another order can sometimes be cheaper. On 10,000, `90% cap=3000` and `20% cap=2000` cost 5,600, and would cost 5,000 the other way round.
- **A bundle's price counts toward every minimum.** So a bundle can take a cart below a coupon's minimum, a threshold or a gift, and make it dearer.
- **Rounding can outweigh a threshold of a few cents.** It shifts the fractions of a cent in later shares, so a cart with coupons has been seen to cost a cent more with one.
- **Bundles are chosen one at a time.** A bundle of b and c that saves 3,000 shuts out one of a and b and one of c and d, which save 2,000 each.
- **A return reprices nothing.** The goods that are kept keep their shares of a bundle, a threshold or a coupon that they wouldn't get alone, and no coupon is given back.
- **An open cart keeps the offers that it pinned in memory,** which is up to 2.5 MB for each revision, so carts on many revisions can hold up a PUBLISH for 11 minutes. A cart lets go of them when its pin and its hold have both run out, or if its connection is in the middle of a request then, once that's been answered.
- **Keeping or freeing a place waits for earlier writes to reach the disk,** though it writes nothing itself. On a slow disk, that wait comes out of the quote's 60 seconds. If it takes them all, the QUOTE gets `ERR unavailable` and keeps no place, and the cart stays open. While the disk is failing, a QUOTE that needs a place gets `ERR unavailable`.
- **A place can be freed late** if its cart changes or ends while the disk is failing, or if the server resets its connection in the middle of a QUOTE. It's then freed by that connection's next accepted request, or when its 60 seconds are over, and it counts against a lower limit until then.

## Memory

Orders are kept forever, in memory, and each has room set aside to return every item by itself. As memory fills, whatever is new is refused first: QUOTE, COMMIT, ISSUE, ANNOUNCE, a draft's changes and PUBLISH get `ERR unavailable` until the server has more. WITHDRAW, LIMIT and the return of any order, whole or in parts, still work then, and after a restart. About this many orders fit:

| `STET_MEMORY` | Of one item, with short names | Of 500 items, with short names | The largest, beside the largest catalog |
|-|-|-|-|
| 64 MB | 230,000 | 290 | 90 |
| 256 MB | 1,000,000 | 1,200 | 590 |

- **A refusal for want of memory can take 30 seconds,** since QUOTE and COMMIT wait that long for some to come free, and so does a write that runs out of it.
- **A small limit slows checkout,** even when it's nearly empty. About 750 orders a second were measured with 64 MB, and 5,300 with 256 MB.
- **Drafts need memory too.** A draft copies the offers at its first change, and publishing the largest catalog takes 12 MB more, so give that a limit of 64 MB at least. A draft whose change or PUBLISH is refused stays as it was.
- **Data that's too large for its limit may have no room for all of its returns.** That happens if you lower the limit. The data opens, the server takes nothing new, and codes can be stopped. But REFUND gets `ERR unavailable` once about three quarters of the limit is in use, until you raise it.
- **The data folder can grow while memory is short.** The store takes 8 MB to compact the largest catalog, and puts that off if there's no room.

## The protocol

A request is a line of words, of up to 4,096 bytes, which ends with LF or CR LF. A reply ends with a line that begins with `OK` or `ERR`, and may have other lines before it. Requests may be sent together, and each is answered before the next is run. Money is in whole cents, and a price or a coupon's amount is at most 10,000,000,000. A name has up to 64 letters, digits, `-`, `_` and `.`, and its case matters.

The first line is `AUTH token`. A connection then has one session at a time, begun by EDIT, CART or RETURN. `ABORT` or a dropped connection ends it with nothing saved.

| Only the host | |
|-|-|
| `EDIT` | Begins a draft of the current offers |
| `PRODUCT sku category price`, `DELIST sku` | Sets or removes one of up to 10,000 products |
| `BUNDLE name price sku…` | Sells up to 20 items together. A SKU may be repeated |
| `THRESHOLD name spend off`, `GIFT name spend sku` | Rewards spending that much |
| `END name` | Removes one of up to 200 bundles, thresholds and gifts |
| `PUBLISH` | Makes the draft current. `OK revision` |
| `ISSUE shopper code benefit option…` | Gives a coupon for `500` or `15%` off. The options are `on=category`, `min=cents`, `cap=cents` (for a percentage), `group=name`, `solo`, `uses=n` (1 by default, up to 1,000) and `for=seconds` (up to 10 years) |
| `ANNOUNCE code benefit limit=n option…` | Makes a show code with up to 1,000,000 places. It takes ISSUE's options, and `uses` is for each shopper |
| `LIMIT code n` | Sets a show code's total of places, from 1 to 1,000,000, even if it's withdrawn or expired. `ERR in_use code` if more than that are ordered or held |
| `WITHDRAW code` | Ends a show code for good. It may be repeated |

| The host or the shop | |
|-|-|
| `CART shopper order-id` | Begins a cart, and pins the offers for 10 minutes. `OK revision` |
| `ADD sku quantity`, `REMOVE sku` | Adds goods, up to 500 items, or removes all of one SKU |
| `APPLY code`, `UNAPPLY code` | Adds or removes one of up to 8 coupons |
| `QUOTE` | The breakdown and the explanation. `OK total`, held for 60 seconds or until the cart changes |
| `COMMIT total` | Places the order at the quoted total. `OK total` |
| `RETURN shopper order-id return-id` | Begins a return |
| `ITEM number` | Adds an item of the order's breakdown. `OK refund-so-far` |
| `REFUND` | Records the return. `OK refund`, or `ERR gift number` if the gift has to come back too |
| `OFFERS` | The products and promotions. `OK revision` |
| `COUPON shopper code` | An `order id` line for each of that shopper's uses. `OK state uses-left`, where the state is `usable` or one of reasons 1 to 4 above. It ignores held quotes |
| `CODE code` | A show code's places. `OK state ordered held free`, where the state is `usable` or one of reasons 2 to 4 |
| `ORDER shopper order-id` | The breakdown, `returned item return-id` lines and `offers revision`. `OK charged refunded` |

A breakdown has the lines `item number sku list-price paid discount:share…` and `discount number kind name cents`. A quote adds `compared n`, the number of permitted combinations, and `skipped code reason` for each coupon that it left out. The reason is `spent`, `withdrawn`, `expired`, `sold_out`, `held`, `no_goods`, `short cents` (of its minimum spend), or `outdone total code…`, which is the cheapest combination that has that coupon.

Once a cart's pin and its hold have both run out, ADD, REMOVE, APPLY, UNAPPLY and QUOTE get `ERR expired offers`. COMMIT gets `ERR expired quote` or `ERR no_quote`, and ABORT ends the cart.

**Errors** are `ERR reason [subject]`, and src/rejection.stet explains the reasons. A rejected request changes nothing, and its session stays open. After `ERR spent code`, another cart got that coupon first, so ask for a new quote. The connection closes after a failed AUTH (which is `ERR unavailable` if the server is full, or for a wrong token from a public address that's out of tries), `ERR unknown`, `ERR too_long` and `ERR unsure`.

**Retries.** After `ERR unsure` or no reply, a write may have been saved, or may still be on its way to the disk, where ORDER doesn't show it yet. Run the session again with the same order id or return id. It shares any show code's place that the first try still holds. `ERR exists` means that the first try went through, and ORDER shows what it did.

## What's proved

`stet prove` proves these for every input. The main promises are:

1. **No permitted combination of a cart's usable coupons is cheaper than its quote,** or as cheap with fewer coupons. Step 3 of the pricing says what's permitted, and gives the one order in which coupons apply.
2. **The items add up to exactly the total,** which is the list prices less the discounts. No item costs less than nothing or more than its list price.
3. **An order is its cart's held quote,** at the total that was sent with COMMIT. It's made only during the hold, under an id that had no order, and its bill never changes.
4. **An order's refunds never exceed its charge,** and they equal it once everything is back. Each item refunds what was paid for it, and none is returned twice.
5. **A single-use coupon is spent once.** An order spends each coupon on its bill, and no coupon is spent on more orders than it has uses, or gets a use back.
6. **Only a connection that signed in as the host** publishes offers, issues a coupon, announces or withdraws a show code, or sets its limit.

These smaller rules are proved too.

**Quotes**
- Each quote that's shown is held, in place of any earlier one. It's for the cart's present goods and coupons, at the offers that it pinned. Its order records their revision, and offers never change without getting the next one.
- A bill has the cart's goods at their list prices, and at most a gift besides, which costs nothing and is recorded with its spend.
- The coupons on a bill are just the winning ones, and the cart would cost more without any one of them. Each takes what its terms give, and only from its own goods.
- Only bundles lower what counts toward a coupon's minimum or a kept gift's spend, and a bundle's discount goes only to items that it names.
- Of the promotions that a given spend reaches, the threshold that's picked has the largest amount off, and the gift has the highest spend.
- A discount's shares add up to it. Among the items that it's spread over, each share is within a cent of its exact proportion.

**Orders and returns**
- A coupon is spent only by a new order of its shopper's whose bill has it, and its terms and expiry never change.
- A refund records just its own items, under an id that the order hadn't used. It leaves a gift that has a recorded spend only with goods that still reach it.
- COMMIT, REFUND and LIMIT reply `OK` only after the store has accepted the change.

**Show codes**
- A quote is held only once its purchase has a place of each show code on its bill, for the same 60 seconds or by its order. A place is given only if the code isn't withdrawn, and has room in its limit and in that shopper's uses.
- An order with a show code needs its own cart's place, and raises the code's count of orders. No shopper has more orders with a code than its uses, and each gets it on the same terms.
- A held quote doesn't lose its place to another connection's quote, to another cart that lets go, to another purchase's order or to a new limit.
- LIMIT changes only its code's limit, and only if the code's orders and kept places fit. No order, refund, quote or withdrawal changes a limit.
- A code's terms, expiry and uses never change, its count of orders never falls, and a withdrawal is never undone. It's never issued as a coupon once it's announced.
- Given a code's counts, the reason that it's unavailable is the first that's true.

**Connections**
- Signing in succeeds only if the library's check accepts the token, and gives the role that the check names.
- A request that's refused leaves its cart, draft or return as it was.
- A cart that's found past its pin and its hold is dropped with its offers, and no other session is.

**Where the proofs stop.** They begin once a request has been read, and they take the store's library at its word. They don't show that a valid request is accepted, and they don't rule out a panic, which would fail that request or end its connection.

## What's checked as it runs

Three rules aren't proved, but a write that would break one is refused: an order takes only one of a coupon's uses, a show code's count is exactly its number of orders, and its orders and kept places fit in its limit and uses. A saved bill's sums are checked when it's read from the disk.

## What's only tested

`stet test --thorough --scripts` runs the tests, apart from the two long scripts in slow/.

- **The rest of pricing** is compared with a plain model in src/model.tests. That covers which bundles are made and what they save, that an item is in one bundle at most, that minimums start from the list prices, that the threshold and the gift are judged after bundles and put on the bill, that a discount is spread over all of its items, and a quote's explanations. It's also tested that renaming coupons never changes a total.
- **What each command does** is compared with a model of the shop in src/shop_model.tests, or has tests of its own. That covers accepting valid requests, what goes into a cart or a return, the pin, and that ISSUE, ANNOUNCE, WITHDRAW and PUBLISH save what the host asked for. It's also tested that an issued code can't be announced.
- **Counting and freeing places** is tested in the same ways. That covers the places and uses that other purchases hold, the numbers that CODE shows, and that a place which has run out doesn't count. It also covers telling connections apart, that a retry gets its first try's place, that a rejected request frees none, and that a cart with a place can commit.
- **The protocol** is tested, including that each request reaches the right code with the right values and time, and that a session goes on after a refusal. So are tokens and their roles, that a connection which fails to sign in can't act as the shop, and the limit on wrong tries.
- **Timing** is tested on a simulated clock. Silent connections are closed, abandoned carts are dropped on time, a reply doesn't wait for later requests, and a quote isn't sent once its hold is over.
- **Confirmed writes survive** races, crashes and a failing disk in simulations, and data that earlier versions saved still opens.
- **The largest sizes** are run on the built server, where the largest quote takes 30 to 50 ms. A full server turns the next client away, and with little saved data it can answer all of the others' largest carts at once. A show code is tried with a rush of 200 shoppers, and doesn't slow down over 100,000 orders.
- **The handling of memory** rests on estimates, which the scripts whose names begin with `memory_` try on the built server. They check that every request gets a reply, that orders can be returned and codes stopped when memory is full, and that abandoned carts give their memory back.

## Upgrading from an earlier version

- **Take a backup first,** since an earlier version may be unable to open data that this one has saved.
- **An order that was saved when gifts still took a share of the charge** keeps its breakdown, and its gift is returned like any other item.
- **Data that filled the memory before room was set aside for returns** is too large for its limit, as "Memory" describes, until you raise the limit. Where it had orders of 500 items, all could still be returned whole. With orders of one item, about 70,000 could with 64 MB.

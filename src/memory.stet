// The whole policy on memory. Orders are kept forever, so it fills up in the end, and then:
//
// 1. **What's new is refused first,** with `ERR unavailable`. That's a quote, an order, a coupon, a
//    show code, or a draft's change or PUBLISH. Each has to fit beside the room that 2 needs.
// 2. **REFUND, WITHDRAW and LIMIT still work,** since a shopper has to get their money back, and
//    the host has to be able to stop a mistake. Each order has room set aside for its returns, and
//    the other two add no rows. Only data that's too large for its limit can lack that room.
// 3. **Every request gets a reply.** The runtime stops a task that takes memory which isn't there,
//    so a large job waits for its memory, and a change runs apart from its connection.
//
// The sizes here are estimates, which the scripts in test/ and slow/ try on the built server.
import error
import runtime
import serving
import tasks
import server/listener
import server/rules
import server/saved_state
import ./bill { Bill }
import ./offers { Offers }
import ./orders { Order }
import ./protocol { Request }
import ./rejection { Rejection, reject }
import ./state { State, database }

// ## 1. What's new is refused first

// Each of these fits in `working_memory`. A draft may not, so it has its own checks below.
pub type Addition = coupon | show_code | quote | order

pub fn has_room_for(addition: Addition) -> Bool {
  match addition {
    :coupon | :show_code | :quote => fits(all_in_use())

    // An order replaces its quote, which was given room, so other carts aren't in its way.
    :order => fits(long_lived_in_use())
  }
}

// Saves something new, if there's room for it. The change is tried even if there isn't, and then
// discarded, so that its own rejections come first and a retry still gets `ERR exists`.
pub fn save_new(addition: Addition, add: pure fn(edit State) fails Rejection) {
  has_room = has_room_for(addition)
  save((state, _) => {
    add(edit state)
    if not has_room { reject(:unavailable) }
  })
}

// Beyond `Split.large`, the runtime stops a task that takes much. An eighth of the limit is left
// below that for requests that aren't refused, and for the store to compact the catalog.
fn fits(bytes: Int) -> Bool {
  limit = runtime.read(:memory_limit) else return true
  bytes + SetAside.bytes() + working_memory + limit / 8 <= serving.Split.large.of(limit)
}

// This includes carts and drafts.
fn all_in_use() -> Int { runtime.read(:memory) else long_lived_in_use() }

fn long_lived_in_use() -> Int { runtime.read(:memory_long_lived) else 0 }

// A copy of the offers can come to megabytes, which a connection isn't given in advance. So a draft
// is changed or published only while there's room to publish it.
pub fn check_room_to_publish(offers: Offers) {
  if not fits(all_in_use() + bytes_to_publish(offers)) { reject(:unavailable) }
}

const reservation_size = 64 << 10

// Returns the reservations that a draft needs besides those that it holds. Each draft keeps the
// room to publish it from the other drafts, so together they leave most of the memory for carts.
pub fn reserve_room_to_publish(offers: Offers, held: Size) -> List<runtime.Reservation> {
  check_room_to_publish(offers)
  var more = List<runtime.Reservation>()
  while (held + more.size) * reservation_size < bytes_to_publish(offers) {
    more.push(runtime.reserve(reservation_size) else reject(:unavailable))
  }

  more
}

// With the longest names, a product takes about 256 bytes and a bundle 2 KB. The store copies,
// encodes and rereads what it saves, which comes to four times that.
fn bytes_to_publish(offers: Offers) -> Size {
  4 * (offers.products.size * 256 + offers.promotions.size * 2_048)
}

// ## 2. REFUND, WITHDRAW and LIMIT still work

// Saves a change that adds no row, or whose memory has been set aside.
pub fn save_even_when_full<T: Copy + Owned>(change: pure fn(edit State) -> T fails Rejection) -> T {
  save((state, tx) => {
    tx.allow_when_full()
    change(edit state)
  })
}

// How much memory is kept free for returns. It's counted afresh at each start.
pub shared port SetAside = Total { add, bytes }

pub data Total { sum: Size }

pub fn Total.add(edit self, bytes: Size) { @sum += bytes }

pub fn Total.bytes(self) -> Size { @sum }

pub fn needed_for_saved_orders() -> Total {
  Total { sum: database.state().sum_over_orders(bytes_to_return) }
}

pub fn set_aside_for(order: Order) { SetAside.add(bytes_to_return(order)) }

const return_id_size = 112  // the longest id, with its place in a list

// The store packs a row of up to 1 KB. These are the most that each part of an order takes there,
// besides the names of its goods and discounts.
const max_packed_row = 1_000
const packed_item_size = 96  // with the id of its return
const packed_share_size = 12
const packed_discount_size = 16

// What an order is allowed for outgrowing a packed row.
const unpacking_per_item = 400
const max_unpacking = 8 << 10

// The most memory that returns can add to the order, which is when each item has one of its own.
fn bytes_to_return(order: Order) -> Size {
  kept = order.returned_in().count(id => id is none)
  if kept == 0 { return 0 }
  if max_packed_size(order.bill) < max_packed_row { return kept * return_id_size }
  kept * return_id_size + min(order.bill.items.size * unpacking_per_item, max_unpacking)
}

fn max_packed_size(bill: Bill) -> Int {
  items = bill.items.sum(item => {
    item.sku.size + item.category.size + packed_item_size + item.shares.size * packed_share_size
  })

  items + bill.discounts.sum(discount => discount.name.size + packed_discount_size)
}

// ## 3. Every request gets a reply

// The listener lets in only as many connections as have this much each. It's for the largest cart,
// its held quote and a reply.
pub const per_connection = 512 << 10

// Enough to price the largest cart, or to save its order or a return of it.
const working_memory = 1_536 << 10

// QUOTE and COMMIT can take more than a connection is given, so they wait for it to come free.
pub fn wait_for_room_to_run(edit connection: listener.Connection, request: Request) {
  if request is :quote | :commit(_) {
    connection.reserve_memory(working_memory) catch :full { reject(:unavailable) }
  }
}

const max_memory_wait = 30s

// The store failed, or the change was stopped. Either may have happened after it was written.
pub data SaveFailure { cause: LogLine, may_be_saved: Bool }

pub SaveFailure is Shown {
  fn text(self) -> LogLine { @cause }
}

// Every change to the store goes through here.
pub fn save<T: Copy + Owned, E: Copy + Owned>(make_change: saved_state.Edit<State, T, E>) -> T {
  save_in_own_task(make_change) catch error.Error(failure) {
    fail SaveFailure { cause: "{failure}", may_be_saved: not failure.had_no_effect() }
  }
}

// The runtime stops a change that there's no memory for, as when the store has to compact the
// catalog first. So a change has a task of its own, which is stopped in place of the connection.
// Another try may fit, since memory comes free and the store puts off a failed compaction.
fn save_in_own_task<T: Copy + Owned, E: Copy + Owned>(
  make_change: saved_state.Edit<State, T, E>,
) -> T {
  deadline = Clock.monotonic() + max_memory_wait
  loop {
    return tasks.isolated(
      () => database.change(rules.no_caller(), make_change)
    ) catch tasks.StopReport(stop) {
      if stop.reason is :memory
          and not stop.had_side_effect
          and Clock.monotonic() < deadline
          and tasks.sleep(50ms) is :woke {
        continue
      }

      fail SaveFailure { cause: "{stop}", may_be_saved: stop.had_side_effect }
    }
  }
}

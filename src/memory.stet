// Decides what there's memory for. Whatever is new is refused while there's still room to return
// every order and to stop a show code.
import runtime
import serving

// Enough to price the largest cart, or to save its order or a return of it.
pub const working_memory = 1_536 << 10

// How much memory is kept free for returns. It's counted afresh at each start.
pub shared port SetAside = Total { add, bytes }

pub data Total { sum: Size }

pub fn Total.add(edit self, bytes: Size) { @sum += bytes }

pub fn Total.bytes(self) -> Size { @sum }

// Whether this much more fits beside all that's in use, including carts and drafts.
pub fn has_room_for(bytes: Size) -> Bool {
  fits((runtime.read(:memory) else runtime.read(:memory_long_lived) else 0) + bytes)
}

// An order takes the place of its quote, which was given room, so other carts aren't in its way.
pub fn has_room_for_order() -> Bool { fits(runtime.read(:memory_long_lived) else 0) }

// Beyond `Split.large`, the runtime stops a task that takes much. An eighth of the limit is left
// below that for requests that aren't refused, and for the store to compact the catalog.
fn fits(bytes: Int) -> Bool {
  limit = runtime.read(:memory_limit) else return true
  bytes + SetAside.bytes() + working_memory + limit / 8 <= serving.Split.large.of(limit)
}

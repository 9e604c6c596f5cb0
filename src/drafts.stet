// The host's draft of the offers. A copy of those can come to megabytes, which a connection isn't
// given in advance, so a draft has to find its own memory.
import runtime
import ./memory
import ./offers { Offers }
import ./protocol { DraftCommand }
import ./rejection { reject }

// A draft shares the offers that it was begun from until it's changed, so EDIT takes no memory.
pub type Draft =
  | unchanged(Frozen<Offers>)
  | changed(offers: Offers, room: List<runtime.Reservation>)

const reservation_size = 64 << 10

pub fn Draft.change(edit self, command: DraftCommand) {
  claim if fails { identical(self, old self) }

  match edit self {
    :unchanged(shared) => {
      room = reserve_room(shared.value, 0)
      var offers = copy shared.value
      apply(edit offers, command)
      self = :changed(offers, room)
    }
    :changed(offers, room) => {
      more = reserve_room(offers, room.size)
      apply(edit offers, command)
      room.append(more)
    }
  }
}

fn apply(edit offers: Offers, command: DraftCommand) {
  match command {
    :set_product(sku, product) => offers.set_product(sku, product)
    :delist(sku) => offers.delist(sku)
    :set_promotion(name, promotion) => offers.set_promotion(name, promotion)
    :end_promotion(name) => offers.end_promotion(name)
  }
}

pub fn Draft.to_publish(self) -> read Offers {
  offers = match self {
    :unchanged(shared) => shared.value
    :changed(own, _) => own
  }

  check_memory_for(offers)
  offers
}

// With the longest names, a product takes about 256 bytes and a bundle 2 KB. The store copies,
// encodes and rereads what it saves, which comes to four times that.
fn bytes_to_publish(offers: Offers) -> Size {
  4 * (offers.products.size * 256 + offers.promotions.size * 2_048)
}

fn check_memory_for(offers: Offers) {
  if not memory.has_room_for(bytes_to_publish(offers)) { reject(:unavailable) }
}

// Returns the reservations that a draft needs besides those that it holds. Each draft keeps the
// room to publish it from the other drafts, so together they leave most of the memory for carts.
fn reserve_room(offers: Offers, held: Size) -> List<runtime.Reservation> {
  check_memory_for(offers)
  var more = List<runtime.Reservation>()
  while (held + more.size) * reservation_size < bytes_to_publish(offers) {
    more.push(runtime.reserve(reservation_size) else reject(:unavailable))
  }

  more
}

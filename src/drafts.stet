// The host's draft of the offers.
import runtime
import ./memory
import ./offers { Offers }
import ./protocol { DraftCommand }

// A draft shares the offers that it was begun from until it's changed, so EDIT takes no memory.
pub type Draft =
  | unchanged(Frozen<Offers>)
  | changed(offers: Offers, room: List<runtime.Reservation>)

pub fn Draft.change(edit self, command: DraftCommand) {
  claim if fails { identical(self, old self) }

  match edit self {
    :unchanged(shared) => {
      room = memory.reserve_room_to_publish(shared.value, 0)
      var offers = copy shared.value
      apply(edit offers, command)
      self = :changed(offers, room)
    }
    :changed(offers, room) => {
      more = memory.reserve_room_to_publish(offers, room.size)
      apply(edit offers, command)
      room.append(more)
    }
  }
}

fn apply(edit offers: Offers, command: DraftCommand) {
  match command {
    :set_product(sku, product) => offers.set_product(sku, product)
    :delist(sku) => offers.delist(sku)
    :set_promotion(name, promotion) => offers.set_promotion(name, promotion)
    :end_promotion(name) => offers.end_promotion(name)
  }
}

pub fn Draft.to_publish(self) -> read Offers {
  offers = match self {
    :unchanged(shared) => shared.value
    :changed(own, _) => own
  }

  memory.check_room_to_publish(offers)
  offers
}

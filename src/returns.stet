// Which return took back each item of an order. In memory, an id is kept once however many items
// it's for, so returning a whole order takes next to none.
import ./units { Name }

pub type Returns { ids: List<Name>, by_item: List<Size?> }  // An item has a position in `ids`.
  claim every position in @by_item {
    if position is some(at) { at < @ids.size }
  }

pub Returns is StandIn {
  fn stand_in(self) -> List<Name?> { @list() }

  fn from_stand_in(take list: List<Name?>) -> Returns? { Returns(list) }
}

// The list has the id of each item's return, or none if the item is kept.
pub fn Returns.new(list: [Name?]) -> Returns {
  claim result.list() == list

  var ids = List<Name>(), by_item = List<Size?>()
  for returned_in in list {
    if returned_in is some(id) { ids.push_unique(id) }
    by_item.push(if returned_in is some(id) { ids.find(id) } else { none })
  }

  Returns { ids, by_item }
}

pub fn Returns.list(self) -> List<Name?> {
  @by_item.map(position => position.map(at => copy @ids[at]))
}

// Which return took back each item of an order. In memory, an id is kept once however many items
// it's for, so returning a whole order takes next to none.
import ./units { Name }

// `by_item` has an entry for each item on the bill: the index in `ids` of its return's id, or none
// if the item is kept.
pub type ReturnIds { ids: List<Name>, by_item: List<Size?> }
  claim every entry in @by_item {
    if entry is some(id_index) { id_index < @ids.size }
  }

pub ReturnIds is StandIn {
  fn stand_in(self) -> List<Name?> { @list() }

  fn from_stand_in(take list: List<Name?>) -> ReturnIds? { ReturnIds(list) }
}

// The list has the id of each item's return, or none if the item is kept.
pub fn ReturnIds.new(list: [Name?]) -> ReturnIds {
  claim result.list() == list

  var ids = List<Name>(), by_item = List<Size?>()
  for returned_in in list {
    if returned_in is some(id) { ids.push_unique(id) }
    by_item.push(if returned_in is some(id) { ids.find(id) } else { none })
  }

  ReturnIds { ids, by_item }
}

pub fn ReturnIds.list(self) -> List<Name?> {
  @by_item.map(entry => entry.map(id_index => copy @ids[id_index]))
}

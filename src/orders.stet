// A cart that was committed, with the breakdown that it was charged by and the items that have
// been returned.
import server/store
import ./bill { Bill }
import ./purchases { Purchase }
import ./rejection { reject }
import ./return_ids { ReturnIds }
import ./units { Name }

// The items that a shopper is sending back, by their positions on the order's bill.
pub data ReturnRequest { purchase: Purchase, id: Name, positions: List<Size> = [] }

pub type Order { pub readonly revision: Int, pub readonly bill: Bill, returns: ReturnIds }
  claim @returns.list().size == @bill.items.size

pub Order is store.Row { returns as "returned_in" }

pub fn Order.new(revision: Int, take bill: Bill) -> Order {
  claim result.paid_for_returned() == 0

  returns = ReturnIds(List<Name?>.filled(bill.items.size, none))
  Order { revision, bill, returns }
}

// For each item, the id of the return that took it back.
pub fn Order.returned_in(self) -> List<Name?> { @returns.list() }

// What was paid for the items that have been returned, counting each of them once.
pub spec fn Order.paid_for_returned(self) -> Int { paid_for(@bill, @returned_in()) }

spec fn paid_for(bill: Bill, returned_in: [Name?]) -> Int {
  range_list(0, bill.items.size)
    .sum(i => if returned_in[i] is none { 0 } else { bill.items[i].paid })
}

// The sum of all of the order's refunds.
pub fn Order.refunded(self) -> Size {
  claim result == @paid_for_returned()

  // **Refunds.** They never exceed the charge, and they equal it once everything is back.
  claim result <= @bill.total
  claim if not @returned_in().has(none) { result == @bill.total }

  returned_in = @returned_in()
  var cents: Size = 0
  for at, item in @bill.items {
    invariant cents <= @bill.items[..at].sum(earlier => earlier.paid)

    if returned_in[at] is not none { cents += item.paid }
  }

  cents
}

// Whether this is the earlier order, with just these items newly taken back by a new return.
pub spec fn Order.adds_return(self, earlier: Order, return_id: Name, positions: [Size]) -> Bool {
  adds(@returned_in(), earlier.returned_in(), return_id, positions)
}

spec fn adds(now: [Name?], earlier: [Name?], return_id: Name, positions: [Size]) -> Bool {
  not earlier.has(return_id) and now.size == earlier.size and every at in 0..now.size {
    if positions.has(at) {
      earlier[at] is none and now[at] == return_id
    } else {
      now[at] == earlier[at]
    }
  }
}

// Whether any gift has come back, or else the goods that are kept reach its spend.
pub spec fn Order.keeps_gift_terms(self) -> Bool {
  if @bill.gift_spend is some(spend) and @returned_in()[@bill.items.size - 1] is none {
    spend <= range_list(0, @bill.items.size - 1)
      .sum(i => if @returned_in()[i] is none { @bill.after_bundles(i) } else { 0 })
  }
}

// The position of a gift that's kept with too few goods for its spend.
pub fn Order.unearned_gift(self) -> Size? {
  claim (result is none) == @keeps_gift_terms()
  claim if result is some(at) { at == @bill.items.size - 1 }

  spend = @bill.gift_spend else return none
  gift = @bill.items.size - 1
  returned_in = @returned_in()
  if returned_in[gift] is not none { return none }
  var kept = 0
  for at in 0..gift {
    if returned_in[at] is none { kept += @bill.after_bundles(at) }
  }

  if kept < spend { gift } else { none }
}

pub fn Order.check_return_is_new(self, return_id: Name) {
  if @returned_in().has(return_id) { reject(:exists, return_id) }
}

// Takes back the items at these positions, and returns the refund.
pub fn Order.take_back(edit self, return_id: Name, positions: [Size]) -> Size {
  // The refund is what the breakdown says was paid for the items, and counts toward `refunded`.
  claim if succeeds {
    (every at in positions { at < @bill.items.size })
      and result == positions.sum(at => @bill.items[at].paid)
      and @paid_for_returned() == (old self).paid_for_returned() + result
  }

  claim if succeeds { @adds_return(old self, return_id, positions) }

  @check_return_is_new(return_id)
  var returned_in = @returned_in(), cents: Size = 0
  for count, at in positions {
    invariant adds(returned_in, @returned_in(), return_id, positions[..count])

    cents += take_back_item(@bill, edit returned_in, return_id, at)
  }

  @returns = ReturnIds(returned_in)
  cents
}

fn take_back_item(bill: Bill, edit returned_in: List<Name?>, return_id: Name, at: Size) -> Size {
  require returned_in.size == bill.items.size

  // Any item can be returned, and only once.
  claim succeeds == (at < bill.items.size and (old returned_in)[at] is none)
  claim if succeeds {
    paid_for(bill, returned_in) == paid_for(bill, old returned_in) + result
  }

  if at >= bill.items.size { reject(:missing, "{at + 1}") }
  if returned_in[at] is not none { reject(:returned, "{at + 1}") }
  returned_in[at] = return_id
  bill.items[at].paid
}

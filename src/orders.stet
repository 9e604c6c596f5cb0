// A cart that was committed, with the breakdown that it was charged by.
import server/store
import ./bill { Bill }

pub type Order { pub readonly revision: Int, pub readonly bill: Bill }

pub Order is store.Row

pub fn Order.new(revision: Int, take bill: Bill) -> Order { Order { revision, bill } }

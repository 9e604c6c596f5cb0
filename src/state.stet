// The stored data, and the rules that every change to it has to follow.
import server/saved_state
import server/store
import ./coupons { Coupon }
import ./rejection { reject }
import ./units { Name }

pub type State {
  coupons: store.Table<(Name, Name), Coupon> = store.Table(),  // by shopper and code
}

pub State is store.Tables

pub const database = saved_state.Database<State>.new()

pub State is saved_state.Stored {
  fn rules(_before: State, _after: State, edit _tx: saved_state.Tx) {}
}

pub fn State.issue(edit self, shopper: Name, code: Name, take coupon: Coupon) {
  if @coupons.has((shopper, code)) { reject(:exists, code) }
  @coupons.insert((shopper, code), coupon)
}

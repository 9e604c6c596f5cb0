// The stored data, and the rules that every change to it has to follow.
import server/saved_state
import server/store
import ./coupons { Coupon }
import ./offers { Offers }
import ./rejection { reject }
import ./units { Name }

// The offers are a table's one row, since every change would copy and save a plain field.
const current = "current"

pub type State {
  published: store.Table<Text, Frozen<Offers>> = store.Table(),
  coupons: store.Table<(Name, Name), Coupon> = store.Table(),  // by shopper and code
}

pub State is store.Tables

pub const database = saved_state.Database<State>.new()

pub State is saved_state.Stored {
  fn rules(_before: State, _after: State, edit _tx: saved_state.Tx) {}
}

// ## Offers

pub fn State.offers(self) -> Frozen<Offers> { @published.get(current) else Frozen.of(Offers()) }

// Replaces the offers with a draft that was made from them, and returns its new revision.
pub fn State.publish(edit self, take draft: Offers) -> Int {
  if draft.revision != @offers().revision { reject(:stale) }
  revision = draft.revision + 1
  draft.revision = revision
  @published.put(current, Frozen.of(draft))
  revision
}

// ## Coupons

pub fn State.issue(edit self, shopper: Name, code: Name, take coupon: Coupon) {
  if @coupons.has((shopper, code)) { reject(:exists, code) }
  @coupons.insert((shopper, code), coupon)
}

pub fn State.coupon(self, shopper: Name, code: Name) -> Coupon {
  @coupons.get((shopper, code)) else reject(:missing, code)
}

// The places of show codes that held quotes keep. They're in the store, so that a commit turns a
// place into an order in one change, but they aren't saved, so a restart frees them all.
import uuid { Uuid }
import server/store
import ./coupons { Kept }
import ./units { Name }

// Stands for a connection, which has one cart at a time.
pub type Holder = Uuid

// A code, a shopper and an order id. Carts with the same shopper and order id are one purchase, so
// they share a place.
pub type Place = (Name, Name, Name)

// A place, and a connection whose cart's quote uses it.
pub type Hold = (Name, Name, Name, Holder)

pub fn place_of(hold: Hold) -> Place { (hold.0, hold.1, hold.2) }

data HoldIndexes { holder: store.Index<Holder>, ending: store.Index<(Name, Int)> }

HoldIndexes is store.Indexes<Hold, MonotonicTime> {
  fn add_keys(edit self, hold: Hold, until: MonotonicTime) {
    (code, _, _, holder) = hold
    @holder.add(holder)
    @ending.add((code, to_key(until)))
  }
}

data PlaceIndexes { ending: store.Index<(Name, Int)> }

PlaceIndexes is store.Indexes<Place, MonotonicTime> {
  fn add_keys(edit self, place: Place, until: MonotonicTime) {
    @ending.add((place.0, to_key(until)))
  }
}

// A MonotonicTime can't be part of a key.
fn to_key(time: MonotonicTime) -> Int { (time - MonotonicTime.distant_past()).micros() }

// Has the end of each hold, and of each place's last hold. A hold that has run out stays listed
// until its holder frees it, another cart asks for that code, or the code's limit is set.
pub type Places {
  holds: store.Table<Hold, MonotonicTime, store.Unsaved, HoldIndexes> = store.Table(),
  until: store.Table<Place, MonotonicTime, store.Unsaved, PlaceIndexes> = store.Table(),
}

pub Places is store.Tables

pub fn Places.new() -> Places {
  claim result.covers_holds()

  Places {}
}

pub spec fn Places.end_of(self, hold: Hold) -> MonotonicTime? { @holds.row(hold) }

pub spec fn Places.count(self, code: Name) -> Int { @until.count_in(:under(code)) }

pub spec fn Places.count_for(self, code: Name, shopper: Name) -> Int {
  @until.count_in(:under((code, shopper)))
}

// Whether each hold has its place, for at least as long.
pub spec fn Places.covers_holds(self) -> Bool {
  every hold: Hold {
    if @end_of(hold) is some(until) { @until.row(place_of(hold)) is some(end) and until <= end }
  }
}

pub fn Places.has_any(self, holder: Holder) -> Bool { @holds.count_by(it => it.holder, holder) > 0 }

// How many of a code's places haven't run out.
pub fn Places.held(self, code: Name, now: MonotonicTime) -> Size {
  @until.all_by(it => it.ending).under(code).after((code, to_key(now))).count()
}

// What stands in the way of a cart that wants this place, which the place itself doesn't.
pub fn Places.kept_by_others(self, place: Place, now: MonotonicTime) -> Kept {
  (code, shopper, _) = place
  own = if @until.get(place) is some(until) and now < until { 1 } else { 0 }
  uses = @until.all().under((code, shopper)).values().count(until => now < until)
  Kept { places: @held(code, now) - own, uses: uses - own }
}

// This counts those that have run out too, since a commit that began in time may still use one.
pub fn Places.total_listed(self, code: Name) -> Size { @until.count_under(code) }

pub fn Places.listed(self, code: Name, shopper: Name) -> Kept {
  Kept { places: @total_listed(code), uses: @until.count_under((code, shopper)) }
}

pub fn Places.listed_besides(self, place: Place) -> Kept {
  all = @listed(place.0, place.1)
  if @until.has(place) { Kept { places: all.places - 1, uses: all.uses - 1 } } else { all }
}

// Whether the rule is true of each place that was listed or renewed since `before`.
pub fn Places.all_added(self, before: Places, rule: fn(Place) -> Bool) -> Bool {
  @until.all_changes(before.until, (place, _, until) => until is none or rule(place))
}

pub fn Places.keep(edit self, hold: Hold, until: MonotonicTime) {
  claim if (old self).covers_holds() { @covers_holds() }

  @holds.put(hold, until)
  @until.put(place_of(hold), max(until, @until.get(place_of(hold)) else until))
}

// Removes a place for its order, with all of its holds. Returns false if this one isn't listed.
pub fn Places.redeem(edit self, hold: Hold) -> Bool {
  claim every other: Hold {
    @end_of(other)
      == if result and place_of(other) == place_of(hold) { none } else { (old self).end_of(other) }
  }

  if not @holds.has(hold) { return false }
  @remove_all(@holds.all().under(place_of(hold)).keys())
  true
}

pub fn Places.free(edit self, holder: Holder) {
  claim every hold: Hold {
    @end_of(hold) == if hold.3 == holder { none } else { (old self).end_of(hold) }
  }

  @remove_all(@holds.all_with_key(it => it.holder, holder).keys())
}

pub fn Places.free_ended(edit self, code: Name, now: MonotonicTime) {
  claim every hold: Hold {
    was = (old self).end_of(hold)
    @end_of(hold) == was
      or (@end_of(hold) is none and hold.0 == code and was is some(until) and until <= now)
  }

  ended = @holds.all_by(it => it.ending).under(code).through((code, to_key(now))).keys()
  prove every hold in ended {
    hold.0 == code and @end_of(hold) is some(until) and to_key(until) <= to_key(now)
  }

  @remove_all(ended)
}

fn Places.remove_all(edit self, holds: [Hold]) {
  claim every hold: Hold {
    @end_of(hold) == if holds.has(hold) { none } else { (old self).end_of(hold) }
  }

  claim if (old self).covers_holds() { @covers_holds() }

  for removed in holds { @holds.remove(removed) }
  for removed in holds { @end_with_last_hold(place_of(removed)) }
}

fn Places.end_with_last_hold(edit self, place: Place) {
  match @holds.all().under(place).values().max() {
    some(until) => @until.put(place, until)
    none => @until.remove(place)
  }
}

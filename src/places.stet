// The places of show codes that held quotes keep. They're in the store, so that a commit turns a
// place into an order in one change, but they aren't saved, so a restart frees them all.
import uuid { Uuid }
import server/store
import ./coupons { Kept }
import ./units { Name }

// Stands for a connection, which has one cart at a time.
pub type Holder = Uuid

// A code, a shopper, and the connection that has the shopper's cart.
pub type Place = (Name, Name, Holder)

data PlaceIndexes { holder: store.Index<Holder>, ending: store.Index<(Name, Int)> }

PlaceIndexes is store.Indexes<Place, MonotonicTime> {
  fn add_keys(edit self, place: Place, until: MonotonicTime) {
    (code, _, holder) = place
    @holder.add(holder)
    @ending.add((code, to_key(until)))
  }
}

// A MonotonicTime can't be part of a key.
fn to_key(time: MonotonicTime) -> Int { (time - MonotonicTime.distant_past()).micros() }

// Has the end of each place's hold. A place that has run out stays listed until its holder frees
// it, another cart asks for that code, or the code's limit is set.
pub type Places {
  until: store.Table<Place, MonotonicTime, store.Unsaved, PlaceIndexes> = store.Table(),
}

pub Places is store.Tables

pub fn Places.new() -> Places { Places {} }

pub spec fn Places.end_of(self, place: Place) -> MonotonicTime? { @until.row(place) }

pub spec fn Places.count(self, code: Name) -> Int { @until.count_in(:under(code)) }

pub spec fn Places.count_for(self, code: Name, shopper: Name) -> Int {
  @until.count_in(:under((code, shopper)))
}

pub fn Places.has_any(self, holder: Holder) -> Bool { @until.count_by(it => it.holder, holder) > 0 }

// How many of a code's places haven't run out.
pub fn Places.held(self, code: Name, now: MonotonicTime) -> Size {
  @until.all_by(it => it.ending).under(code).after((code, to_key(now))).count()
}

// What stands in the way of a cart that wants this place, which the place itself doesn't.
pub fn Places.kept_by_others(self, place: Place, now: MonotonicTime) -> Kept {
  (code, shopper, _) = place
  own = if @until.get(place) is some(until) and now < until { 1 } else { 0 }
  uses = @until.all().under((code, shopper)).values().count(until => now < until)
  Kept { places: @held(code, now) - own, uses: uses - own }
}

// This counts those that have run out too, since a commit that began in time may still use one.
pub fn Places.total_listed(self, code: Name) -> Size { @until.count_under(code) }

pub fn Places.listed(self, code: Name, shopper: Name) -> Kept {
  Kept { places: @total_listed(code), uses: @until.count_under((code, shopper)) }
}

// Whether the rule is true of each place that was listed or renewed since `before`.
pub fn Places.all_added(self, before: Places, rule: fn(Place) -> Bool) -> Bool {
  @until.all_changes(before.until, (place, _, until) => until is none or rule(place))
}

pub fn Places.keep(edit self, place: Place, until: MonotonicTime) { @until.put(place, until) }

// Removes a place for its order. Returns false if it isn't listed.
pub fn Places.redeem(edit self, place: Place) -> Bool {
  if not @until.has(place) { return false }
  @until.remove(place)
  true
}

pub fn Places.free(edit self, holder: Holder) {
  claim every place: Place {
    @end_of(place) == if place.2 == holder { none } else { (old self).end_of(place) }
  }

  @remove_all(@until.all_with_key(it => it.holder, holder).keys())
}

pub fn Places.free_ended(edit self, code: Name, now: MonotonicTime) {
  claim every place: Place {
    was = (old self).end_of(place)
    @end_of(place) == was
      or (@end_of(place) is none and place.0 == code and was is some(until) and until <= now)
  }

  ended = @until.all_by(it => it.ending).under(code).through((code, to_key(now))).keys()
  prove every place in ended {
    place.0 == code and @end_of(place) is some(until) and to_key(until) <= to_key(now)
  }

  @remove_all(ended)
}

fn Places.remove_all(edit self, places: [Place]) {
  claim every place: Place {
    @end_of(place) == if places.has(place) { none } else { (old self).end_of(place) }
  }

  for removed in places { @until.remove(removed) }
}

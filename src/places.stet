// The places of show codes that held quotes keep. They're in the store, so that a commit turns a
// place into an order in one change, but they aren't saved, so a restart frees them all.
import uuid { Uuid }
import server/store
import ./coupons { Kept }
import ./purchases { Purchase }
import ./units { Name }

// Stands for a connection, which has one cart at a time.
pub type Holder = Uuid

// A purchase has one place of a code at most, which all of its carts share.
pub data Place { code: Name, purchase: Purchase }

// One cart's part in keeping a place. It expires when the hold on that cart's quote runs out, and a
// place expires with the last of its leases.
pub data Lease { code: Name, purchase: Purchase, holder: Holder }

pub fn Lease.place(self) -> Place { Place { code: @code, purchase: @purchase } }

// Each table has the time when its rows expire. A lease that has expired stays, with its place,
// until its holder frees it, another cart asks for that code, or the code's limit is set.
pub type Places {
  leases: store.Table<LeaseKey, MonotonicTime, store.Unsaved, LeaseIndexes> = store.Table(),
  places: store.Table<PlaceKey, MonotonicTime, store.Unsaved, PlaceIndexes> = store.Table(),
}

pub Places is store.Tables

pub fn Places.new() -> Places {
  claim result.covers_leases()

  Places {}
}

pub spec fn Places.end_of(self, lease: Lease) -> MonotonicTime? { @leases.row(lease.key()) }

// Whether each lease has its place, for at least as long.
pub spec fn Places.covers_leases(self) -> Bool {
  every lease: Lease {
    if @end_of(lease) is some(until) {
      @places.row(lease.place().key()) is some(end) and until <= end
    }
  }
}

pub fn Places.has_lease_for(self, holder: Holder) -> Bool {
  @leases.count_by(it => it.holder, holder) > 0
}

// Whether the rule is true of each place that was added or renewed since `before`.
pub fn Places.all_added(self, before: Places, rule: fn(Place) -> Bool) -> Bool {
  @places.all_changes(before.places, (key, _, until) => until is none or rule(place_at(key)))
}

// ## Counting the places that haven't expired
// A reply goes by these counts.

pub fn Places.count_unexpired(self, code: Name, now: MonotonicTime) -> Size {
  @places.all_by(it => it.ending).under(code).after((code, to_key(now))).count()
}

// What stands in the way of a cart that wants this place, which the place itself doesn't.
pub fn Places.others_unexpired(self, place: Place, now: MonotonicTime) -> Kept {
  own = if @places.get(place.key()) is some(until) and now < until { 1 } else { 0 }
  shoppers_places = @places.all().under((place.code, place.purchase.shopper))
  uses = shoppers_places.values().count(until => now < until)
  Kept { places: @count_unexpired(place.code, now) - own, uses: uses - own }
}

// ## Counting the expired places too
// A change goes by these counts, since a commit that began in time may still use an expired place.

pub fn Places.count_with_expired(self, code: Name) -> Size { @places.count_under(code) }

// How many of the code's places are this shopper's.
pub fn Places.uses_with_expired(self, code: Name, shopper: Name) -> Size {
  @places.count_under((code, shopper))
}

pub fn Places.others_with_expired(self, place: Place) -> Kept {
  own = if @places.has(place.key()) { 1 } else { 0 }
  uses = @uses_with_expired(place.code, place.purchase.shopper)
  Kept { places: @count_with_expired(place.code) - own, uses: uses - own }
}

// Claims count with these two, so that they don't rely on the code that they check.
pub spec fn Places.spec_count_with_expired(self, code: Name) -> Int {
  @places.count_in(:under(code))
}

pub spec fn Places.spec_uses_with_expired(self, code: Name, shopper: Name) -> Int {
  @places.count_in(:under((code, shopper)))
}

// ## Keeping and freeing

pub fn Places.keep(edit self, lease: Lease, until: MonotonicTime) {
  claim if (old self).covers_leases() { @covers_leases() }

  place = lease.place().key()
  @leases.put(lease.key(), until)
  @places.put(place, max(until, @places.get(place) else until))
}

// Removes a place for its order, with all of its leases. Returns false if this lease is gone.
pub fn Places.redeem(edit self, lease: Lease) -> Bool {
  claim every other: Lease {
    @end_of(other)
      == if result and other.place() == lease.place() { none } else { (old self).end_of(other) }
  }

  if not @leases.has(lease.key()) { return false }
  @remove_all(@leases.all().under(lease.place().key()).keys())
  true
}

pub fn Places.free(edit self, holder: Holder) {
  claim every lease: Lease {
    @end_of(lease) == if lease.holder == holder { none } else { (old self).end_of(lease) }
  }

  @remove_all(@leases.all_with_key(it => it.holder, holder).keys())
}

pub fn Places.free_expired(edit self, code: Name, now: MonotonicTime) {
  claim every lease: Lease {
    was = (old self).end_of(lease)
    @end_of(lease) == was
      or (@end_of(lease) is none and lease.code == code and was is some(until) and until <= now)
  }

  expired = @leases.all_by(it => it.ending).under(code).through((code, to_key(now))).keys()
  prove every key in expired {
    lease_at(key).code == code and @leases.row(key) is some(until) and to_key(until) <= to_key(now)
  }

  @remove_all(expired)
}

fn Places.remove_all(edit self, keys: [LeaseKey]) {
  claim every lease: Lease {
    @end_of(lease) == if keys.has(lease.key()) { none } else { (old self).end_of(lease) }
  }

  claim if (old self).covers_leases() { @covers_leases() }

  for key in keys { @leases.remove(key) }
  for key in keys { @end_with_last_lease(lease_at(key).place().key()) }
}

fn Places.end_with_last_lease(edit self, place: PlaceKey) {
  match @leases.all().under(place).values().max() {
    some(until) => @places.put(place, until)
    none => @places.remove(place)
  }
}

// ## Keys
// These are tuples, since the store can only walk and count by the first parts of a tuple.

type PlaceKey = (Name, Name, Name)
type LeaseKey = (Name, Name, Name, Holder)

fn Place.key(self) -> PlaceKey { (@code, @purchase.shopper, @purchase.order_id) }

fn Lease.key(self) -> LeaseKey { (@code, @purchase.shopper, @purchase.order_id, @holder) }

fn place_at(key: PlaceKey) -> Place {
  (code, shopper, order_id) = key
  Place { code, purchase: Purchase { shopper, order_id } }
}

fn lease_at(key: LeaseKey) -> Lease {
  (code, shopper, order_id, holder) = key
  Lease { code, purchase: Purchase { shopper, order_id }, holder }
}

data LeaseIndexes { holder: store.Index<Holder>, ending: store.Index<(Name, Int)> }

LeaseIndexes is store.Indexes<LeaseKey, MonotonicTime> {
  fn add_keys(edit self, key: LeaseKey, until: MonotonicTime) {
    (code, _, _, holder) = key
    @holder.add(holder)
    @ending.add((code, to_key(until)))
  }
}

data PlaceIndexes { ending: store.Index<(Name, Int)> }

PlaceIndexes is store.Indexes<PlaceKey, MonotonicTime> {
  fn add_keys(edit self, key: PlaceKey, until: MonotonicTime) {
    (code, _, _) = key
    @ending.add((code, to_key(until)))
  }
}

// A MonotonicTime can't be part of a key.
fn to_key(time: MonotonicTime) -> Int { (time - MonotonicTime.distant_past()).micros() }

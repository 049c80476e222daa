// The log of batches, which the browser keeps and its tabs share.
import page
import storage
import ./cupping { Cupping }
import ./record { Listing, Recipe, Record }
import ./world { World }

// Each record is saved by itself, so two tabs that finish together can't undo each other's.
live stored = storage.records<Record>("log")

pub live is_loading = @stored.is_loading
live listings = record.latest(@stored.all.map((key, one) => Listing { stamp: one.stamp, key }))

pub data Logged { key: Text, record: Record }

// The newest is first.
pub live entries = @listings.map(one => Logged { key: one.key, record: @stored.all[one.key] })
pub live highest_number = @entries.map(entry => entry.record.number).max() else 0

// The comparison ends by itself when its entry goes.
var compared_key: Text? = none
pub live compared = @entries.first_where(entry => entry.key == @compared_key)

pub fn toggle_comparison(key: Str) {
  @compared_key = if @compared_key == key { none } else { key }
}

pub fn add(number: u32, roast: World, cupping: Cupping, recipe: Recipe) {
  // It's the newest even if the device's clock has been put back.
  stamp = max(Clock.now().ms(), (@listings.first()?.stamp else 0) + 1)
  @stored.set(page.uuid(), Record.of(stamp, number, roast, cupping, recipe))
  for key in @stored.all.keys() {
    if not @listings.any(one => one.key == key) { @stored.remove(key) }
  }
}

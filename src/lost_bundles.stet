// Bundles of straw that were lost in the desert. The sand covers and uncovers them.
import ./grid { Spot }
import ./sand { Depth, Sand }
import ./worker { Bundles, Worker }

// `base` is the depth of the sand that it lies on. Any more than that hides it.
pub data Cache { spot: Spot, base: Depth, bundles: Bundles }

pub fn Cache.is_uncovered(self, sand: Sand) -> Bool { sand.depth(@spot) <= @base }

// A cache sinks as the sand goes from under it.
pub fn settle(edit caches: List<Cache>, sand: Sand) {
  for edit cache in caches { cache.base = min(cache.base, sand.depth(cache.spot)) }
}

// She takes what she can carry from the caches at her feet. Returns how many bundles that was.
pub fn gather(edit caches: List<Cache>, sand: Sand, edit worker: Worker) -> Int {
  carried = worker.bundles
  for edit cache in caches {
    if cache.spot == worker.spot and cache.is_uncovered(sand) {
      var pile: Size = cache.bundles
      worker.load_straw(edit pile)
      cache.bundles = pile
    }
  }

  caches.retain(cache => cache.bundles > 0)
  worker.bundles - carried
}

import ./board { Mat }
import ./fingerprints { Collector, Hash, Key, bucket_count }
import ./plain
import ./samples { fair_key }

fn expect_same_as_plain(key: Key, mats: [Mat]) {
  var seen = Set<Hash>(), expected = List<Hash>()
  for mat in mats {
    if not seen.add(key.hash(mat)) { expected.push(key.hash(mat)) }
  }

  shards = [mats[..mats.size / 2], mats[mats.size / 2..]].map(half => {
    var collector = Collector.new(key)
    collector.add(0, samples.coordinates_of(half))
    collector.finish()
  })

  var finder = Finder.new(), found = List<Hash>()
  for bucket in 0..bucket_count {
    runs = fingerprints.runs_of(shards, u8(bucket))
    for print in finder.repeats_in(runs) { found.push(fingerprints.hash_with(u8(bucket), print)) }
  }

  expect found.sorted() == expected.sorted()
}

// The picks are bytes, so that some are equal.
test "it finds just the hashes that are repeated" (picks: List<u8>, key: Key) {
  mats = picks.first_items(200).map(pick => Mat { row: plain.scatter(pick), column: pick % 3 })
  expect_same_as_plain(key, mats)
}

test "it finds repeats that are side by side or in different segments" {
  var mats = List.filled_by(200_000, i => Mat { row: u32(i / 500), column: u32(i % 500) })
  expect_same_as_plain(fair_key, mats)

  for i in 0..1000 { mats[mats.size - 1 - 97 * i] = mats[61 * i] }
  for i in 0..1000 { mats[100 * i + 1] = mats[100 * i] }
  expect_same_as_plain(fair_key, mats)
}

fn repeats_among(prints: [u32]) -> List<u32> {
  var finder = Finder.new()
  finder.repeats_in(prints.chunks(200).map(chunk => Run { prints: chunk }))
}

// The largest is from a board of two billion mats. If the work for each print grew with its bucket,
// this would run out of time.
test "it finds just the repeats in a bucket of any size" {
  var prints = List.filled_by(each(1000, 70_000, 300_000, 8_000_000), i => plain.shuffle(u32(i)))
  repeated = List.filled_by(100, i => prints[i * (prints.size / 100)])
  prints.extend(repeated)
  expect repeats_among(prints).sorted() == repeated.sorted()
}

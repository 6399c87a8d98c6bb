import codec
import ./plain
import ./samples { fair_key }

fn mat_number(n: Int) -> Mat { Mat { row: plain.scatter(u32(n)), column: u32(n % 7) } }

fn collect(key: Key, blocks: [List<Mat>]) -> Shard {
  var collector = Collector.new(key)
  for block, mats in blocks { collector.add(block, samples.coordinates_of(mats)) }
  collector.finish()
}

test "a hash leads to just the blocks that have it" (
  blocks: List<List<Mat>>,
  other: Mat,
  key: Key,
) {
  shard = collect(key, blocks) catch Crowded(_) {
    // Only a poor key or a repeated mat can fill a bucket so soon.
    expect blocks.flatten()
      .group_by(mat => bucket_of(key.hash(mat)))
      .any((_, mats) => mats.size > bucket_room)
    return
  }

  for mat in blocks.flatten() + [other] {
    var expected = List<Int>()
    for block, mats in blocks {
      if mats.any(listed => key.hash(listed) == key.hash(mat)) { expected.push(block) }
    }

    expect blocks_with([shard], key.hash(mat)) == expected
  }
}

test "every mat is found in its own block, when blocks are cut between segments" {
  block_size = each(1001, 70_001)
  blocks = List.filled_by(140_000 / block_size + 1, block => {
    List.filled_by(block_size, i => mat_number(block * block_size + i))
  })

  shard = collect(fair_key, blocks)
  expect shard.segments.size >= 3
  expect shard.prints.size == blocks.size * block_size
  for block, mats in blocks {
    for mat in mats { expect blocks_with([shard], fair_key.hash(mat)) == [block] }
  }
}

test "one mat that's listed over and over is given up on" {
  expect collect(fair_key, [List.filled(bucket_room, mat_number(1))]).segments.size == 1
  expect collect(fair_key, [List.filled(bucket_room + 1, mat_number(1))]) fails Crowded {}
}

fn key_from(random_bytes: [u8]) -> Key {
  Random.bytes.answer_next(copy random_bytes)
  Key.random()
}

// By chance, about 45 of ten million mats share a hash. This looks at one bucket in 256.
test "ten million mats along a row seldom share a hash, with a key that once made millions do so" {
  key = key_from(codec.from_hex("17361726103cee9a118bcb50a44d20e3") else panic("that's hex"))
  var seen = Set<Hash>(), shared = 0
  for column in 1..=10_000_000 {
    hash = key.hash(Mat { row: 0, column: u32(column) })
    if bucket_of(hash) == 0 and not seen.add(hash) { shared += 1 }
  }

  expect shared <= 3
}

import codec
import sim
import ./plain
import ./samples { fair_key }

fn mat_number(n: Int) -> Mat { Mat { row: plain.scatter(u32(n)), column: u32(n % 7) } }

fn collect(key: Key, blocks: [List<Mat>]) -> Shard {
  var collector = Collector.new(key)
  for block, mats in blocks { collector.add(block, samples.coordinates_of(mats)) }
  collector.finish()
}

test "a hash leads to just the blocks that have it" (
  blocks: List<List<Mat>>,
  other: Mat,
  key: Key,
) {
  shard = collect(key, blocks) catch Crowded(_) {
    // Only a poor key or a repeated mat can fill a bucket so soon.
    expect blocks.flatten()
      .group_by(mat => bucket_of(key.hash(mat)))
      .any((_, mats) => mats.size > bucket_room)
    return
  }

  for mat in blocks.flatten() + [other] {
    var expected = List<Int>()
    for block, mats in blocks {
      if mats.any(listed => key.hash(listed) == key.hash(mat)) { expected.push(block) }
    }

    expect blocks_with([shard], key.hash(mat)) == expected
  }
}

test "every mat is found in its own block, when blocks are cut between segments" {
  block_size = each(1001, 70_001)
  blocks = List.filled_by(140_000 / block_size + 1, block => {
    List.filled_by(block_size, i => mat_number(block * block_size + i))
  })

  shard = collect(fair_key, blocks)
  expect shard.segments.size >= 3
  expect shard.prints.size == blocks.size * block_size
  for block, mats in blocks {
    for mat in mats { expect blocks_with([shard], fair_key.hash(mat)) == [block] }
  }
}

test "one mat that's listed over and over is given up on" {
  expect collect(fair_key, [List.filled(bucket_room, mat_number(1))]).segments.size == 1
  expect collect(fair_key, [List.filled(bucket_room + 1, mat_number(1))]) fails Crowded {}
}

fn key_from(random_bytes: [u8]) -> Key {
  Random.bytes.answer_next(copy random_bytes)
  Key.random()
}

// By chance, about 45 of ten million mats share a hash. This looks at one bucket in 256.
test "ten million mats along a row seldom share a hash, with a key that once made millions do so" {
  key = key_from(codec.from_hex("17361726103cee9a118bcb50a44d20e3") else panic("that's hex"))
  var seen = Set<Hash>(), shared = 0
  for column in 1..=10_000_000 {
    hash = key.hash(Mat { row: 0, column: u32(column) })
    if bucket_of(hash) == 0 and not seen.add(hash) { shared += 1 }
  }

  expect shared <= 3
}

// Half of these are powers of two, which leave a coordinate's low bits the same in every mat.
fn any_gap(most_bits: Int) -> Int {
  sim.one_of([1 << Sim.below(most_bits + 1), 1 + Sim.below(1 << most_bits)])
}

// A row, a column, a diagonal or a grid, with even gaps.
fn any_pattern(count: Int) -> List<Mat> {
  (first_row, first_column) = (Sim.below(1 << 31), Sim.below(1 << 31))
  (row_gap, column_gap, width) = (any_gap(15), any_gap(15), any_gap(15))
  shape = Sim.below(5)
  List.filled_by(count, i => {
    (down, across) = [(0, i), (i, 0), (i, i), (i, count - i), (i / width, i % width)][shape]
    Mat { row: u32(first_row + down * row_gap), column: u32(first_column + across * column_gap) }
  })
}

// A survey is slow if a bucket fills early, or if more mats share a hash or a part of one than
// chance would have it. Of 32,768 mats, about 512 would share any 20 bits with an earlier one.
test "every key spreads every regular pattern as chance would" (random_bytes: [u8; 16]) {
  (key, mats) = (key_from(random_bytes), any_pattern(1 << 15))
  expect collect(key, [mats]).segments.size == 1

  for shift in [0, 10, 20] {
    var is_seen = List.filled(1 << 20, false), shared = 0
    for mat in mats {
      shared += Int(replace(edit is_seen[(key.hash(mat) >> shift) & 0xf_ffff], true))
    }

    expect shared < 700
  }
}

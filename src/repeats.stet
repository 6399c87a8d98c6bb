// Finds the hashes that more than one mat has, a bucket at a time.
//
// A bucket's prints go through a Bloom filter that fits in the cache. The few that it may have seen
// before are then compared with all the earlier ones.
import ./fingerprints { Hash, Shard, bucket_room, has_print, prefetch_all }

// Holds the filter, so that its memory can be used again.
pub type Finder { filter: List<u64> = [] }

pub fn Finder.new() -> Finder { Finder {} }

// Calls `found` for each of the bucket's hashes that's equal to an earlier one.
pub fn Finder.each_repeat<E>(edit self, shards: [Shard], bucket: u8, found: fn(Hash) fails E) {
  runs = fingerprints.runs_of(shards, bucket)

  // There's about one word for each print.
  word_bits = u64(runs.sum(run => run.prints.size) * 2 / 3).bit_width().clamp(1, 26)
  @filter.clear()
  @filter.grow_to(1 << word_bits, 0)

  var buffer = [u64(0); bucket_room]
  for i in 0..runs.size {
    run = runs[i].prints
    if runs.get(i + 2) is some(later) { prefetch_all(later.prints) }
    edit masks = buffer[..run.size]
    make_masks(run, edit masks)

    var at = add_while_new(run, masks, word_bits, edit @filter)
    while at < run.size {
      print = run[at]
      if has_print(run[..at], print) or runs[..i].any(earlier => has_print(earlier.prints, print)) {
        found(u64(bucket) << 32 | print)
      }

      at += 1
      at += add_while_new(run[at..], masks[at..], word_bits, edit @filter)
    }
  }
}

// A print's top bits choose a word of the filter, and its low bits place three pairs of bits there.
inline fn mask_of(print: u64) -> u64 {
  u64(0x3).rotate_left(Int(print & 63))
    | u64(0x81).rotate_left(Int((print >> 6) & 63))
    | u64(0x8_0001).rotate_left(Int((print >> 12) & 63))
}

simd fn make_masks(prints: [u32], edit masks: [u64]) {
  require masks.size == prints.size

  var at: Size = 0
  while at + 8 <= prints.size {
    var row = [u64(0); 8]
    for k in 0..8 { row[k] = mask_of(prints[at + k]) }
    for k in 0..8 { masks[at + k] = row[k] }
    at += 8
  }

  for i in at..prints.size { masks[i] = mask_of(prints[i]) }
}

// Returns how many prints it added before it came to one whose bits were all set already.
simd fn add_while_new(prints: [u32], masks: [u64], word_bits: Int, edit filter: [u64]) -> Size {
  require masks.size == prints.size, 1 <= word_bits <= 26, filter.size == 1 << word_bits

  for i, print in prints {
    edit word = filter[print >> (32 - word_bits)]
    if word | masks[i] == word { return i }
    word |= masks[i]
  }

  prints.size
}

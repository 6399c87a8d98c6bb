// Finds the hashes that more than one mat has, a bucket at a time.
//
// A bucket's prints go through a Bloom filter that fits in the cache. The few that it may have seen
// before are then compared with all the earlier ones.
import ./fingerprints { Hash, Segment, has_print, prefetch_all }

// Holds the buffers, so that they can be used again.
pub type Finder { prints: List<u32> = [], filter: List<u64> = [] }

pub fn Finder.new() -> Finder { Finder {} }

const batch_size = 256

// Calls `found` for each of the bucket's hashes that's equal to an earlier one.
pub fn Finder.each_repeat<E>(edit self, segments: [Segment], bucket: u8, found: fn(Hash) fails E) {
  @gather(segments, bucket)

  // There's about one word for each print.
  word_bits = (u64(@prints.size) * 2 / 3).bit_width().clamp(1, 26)
  @filter.clear()
  @filter.grow_to(1 << word_bits, 0)

  var buffer = [u64(0); batch_size], at: Size = 0
  while at < @prints.size {
    batch = @prints[at..].first_items(batch_size)
    edit masks = buffer[..batch.size]
    make_masks(batch, edit masks)
    new_count = add_while_new(batch, masks, word_bits, edit @filter)
    at += new_count
    if new_count < batch.size {
      print = @prints[at]
      if has_print(@prints[..at], print) { found(u64(bucket) << 32 | print) }
      at += 1
    }
  }
}

fn Finder.gather(edit self, segments: [Segment], bucket: u8) {
  @prints.clear()
  for i, segment in segments {
    if segments.get(i + 3) is some(later) { prefetch_all(later.bucket(bucket)) }
    @prints.extend(segment.bucket(bucket))
  }
}

// A print's top bits choose a word of the filter, and its low bits place three pairs of bits there.
inline fn mask_of(print: u64) -> u64 {
  u64(0x3).rotate_left(Int(print & 63))
    | u64(0x81).rotate_left(Int((print >> 6) & 63))
    | u64(0x8_0001).rotate_left(Int((print >> 12) & 63))
}

simd fn make_masks(prints: [u32], edit masks: [u64]) {
  require masks.size == prints.size

  var at: Size = 0
  while at + 8 <= prints.size {
    var row = [u64(0); 8]
    for k in 0..8 { row[k] = mask_of(prints[at + k]) }
    for k in 0..8 { masks[at + k] = row[k] }
    at += 8
  }

  for i in at..prints.size { masks[i] = mask_of(prints[i]) }
}

// Returns how many prints it added before it came to one whose bits were all set already.
simd fn add_while_new(prints: [u32], masks: [u64], word_bits: Int, edit filter: [u64]) -> Size {
  require masks.size == prints.size, 1 <= word_bits <= 26, filter.size == 1 << word_bits

  for i, print in prints {
    edit word = filter[print >> (32 - word_bits)]
    if word | masks[i] == word { return i }
    word |= masks[i]
  }

  prints.size
}

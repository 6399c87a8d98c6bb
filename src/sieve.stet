// A Bloom filter of prints. It passes every print that was added to it, and seldom any other.
part proofs/sieve

type WordBits = Int where 1 <= it <= 26

pub type Sieve { words: List<u64> = [0, 0], word_bits: WordBits = 1 }
  where words.size == 1 << word_bits

pub spec fn Sieve.remembers(self, prints: [u32]) -> Bool { remembers(@words, @word_bits, prints) }

pub fn Sieve.new() -> Sieve { Sieve {} }

pub fn Sieve.of(prints: [u32]) -> Sieve {
  claim every print in prints { result.passes(print) }

  word_bits = word_bits_for(prints.size)
  var words = List.filled(1 << word_bits, u64(0))
  for i, print in prints {
    spec before = words
    words[word_of(print, word_bits)] |= mask_of(print)
    proof print_is_added(before, words, word_bits, prints[..i], print)
  }

  Sieve { words, word_bits }
}

pub inline fn Sieve.passes(self, print: u32) -> Bool {
  word = @words[word_of(print, @word_bits)]
  word | mask_of(print) == word
}

// Empties the sieve and sizes it for this many prints, in the memory that it already has.
pub fn Sieve.reset(edit self, print_count: Size) {
  // The `where` doesn't let the list's size and `word_bits` change one at a time. So the list is
  // moved out to be resized, and a tiny sieve stands in meanwhile.
  var words = replace(edit self, Sieve {}).words
  word_bits = word_bits_for(print_count)
  words.clear()
  words.grow_to(1 << word_bits, 0)
  self = Sieve { words, word_bits }
}

// Returns how many prints it added before it came to one that already passes.
pub simd fn Sieve.add_while_new(
  edit self,
  prints: [u32],
  masks: [u64],
  seen: ProofOnly<List<u32>>,
) -> Size {
  require masks.size == prints.size
  proved require @remembers(seen), every i, print in prints { masks[i] == bits_for(print) }
  claim result <= prints.size and @remembers(seen + prints[..result])
  claim result == prints.size or @remembers([prints[result]])

  // The prints that it adds make no new repeat.
  claim every print: u32 {
    (seen + prints[..result]).count_of(print) < 2 or seen.count_of(print) >= 2
  }

  word_bits = @word_bits
  edit words = @words[..]
  for i, print in prints {
    // The sieve has the bits of every print so far, so a print that lacks one is new.
    invariant remembers(words, word_bits, seen + prints[..i])

    spec before = words
    edit word = words[word_of(print, word_bits)]
    if word | masks[i] == word { return i }
    word |= masks[i]
    proof print_is_added(before, words, word_bits, seen + prints[..i], print)
  }

  prints.size
}

// A sieve has about one word for each print.
fn word_bits_for(print_count: Size) -> WordBits {
  u64(print_count * 2 / 3).bit_width().clamp(1, 26)
}

// A print's top bits choose a word, and its low bits place three pairs of bits there.
inline fn word_of(print: u32, word_bits: WordBits) -> Int { Int(print >> (32 - word_bits)) }

inline fn mask_of(print: u64) -> u64 {
  u64(0x3).rotate_left(Int(print & 63))
    | u64(0x81).rotate_left(Int((print >> 6) & 63))
    | u64(0x8_0001).rotate_left(Int((print >> 12) & 63))
}

pub spec fn bits_for(print: u32) -> u64 {
  opaque
  mask_of(print)
}

// Working out the masks ahead lets vector code do it.
pub simd fn make_masks(prints: [u32], edit masks: [u64]) {
  require masks.size == prints.size
  claim every i, print in prints { masks[i] == bits_for(print) }

  var at: Size = 0
  while at + 8 <= prints.size {
    invariant at <= prints.size, every i in 0..at { masks[i] == bits_for(prints[i]) }

    var row = [u64(0); 8]
    for k in 0..8 { row[k] = mask_of(prints[at + k]) }
    for k in 0..8 { masks[at + k] = row[k] }
    at += 8
  }

  for i in at..prints.size { masks[i] = mask_of(prints[i]) }
}

// Finds the hashes that more than one mat has, a bucket at a time.
//
// A bucket's prints go through a `Sieve` that fits in the cache. The few that it may have seen
// before are then compared with all the earlier ones. That takes time as the square of their
// number, so a large bucket is split into parts first.
part proofs/repeats

import ./fingerprints { Run, bucket_room, has_print, prefetch_all, print_count_of, prints_of }
import ./sieve { Sieve, make_masks }

// Holds the sieve, so that its memory can be used again.
pub type Finder {
  sieve: Sieve = Sieve.new(),
  masks: [u64; bucket_room] = [0; bucket_room],
  seen: ProofOnly<List<u32>> = proof_only([]),
}
  claim @sieve.remembers(@seen)

// Whether a list has each print that's repeated in `after`, but wasn't yet in `before`.
pub spec fn has_new_repeats(repeats: [u32], before: [u32], after: [u32]) -> Bool {
  every print: u32 {
    after.count_of(print) < 2 or before.count_of(print) >= 2 or repeats.has(print)
  }
}

pub fn Finder.new() -> Finder { Finder {} }

// A bucket with fewer prints than this isn't split, and a part has from half as many up to this.
const part_size = 1 << 16

// Returns each of a bucket's prints that's equal to an earlier one.
pub fn Finder.repeats_in(edit self, runs: [Run]) -> List<u32> {
  claim has_new_repeats(result, [], prints_of(runs))

  full_parts = u32.of(print_count_of(runs) / part_size) else panic("a bucket fits in memory")
  part_bits = full_parts.bit_width()
  if part_bits == 0 { return @search(runs) }

  var repeats = List<u32>()
  for i, part in split(runs, part_bits) {
    invariant every print: u32 {
      prints_of(runs).count_of(print) < 2 or part_of(print, part_bits) >= i or repeats.has(print)
    }

    repeats.extend(@search(runs_in(part)))
  }

  repeats
}

// The product keeps a part's prints from having bits in common, which would weaken the sieve.
inline fn part_of(print: u32, part_bits: Int) -> Int {
  Int(u64(print *% 0x9e37_79b9) >> (32 - part_bits))
}

fn split(runs: [Run], part_bits: Int) -> List<List<u32>> {
  require 1 <= part_bits <= 32
  claim are_parts(result, part_bits, prints_of(runs))

  var parts = List.filled(1 << part_bits, List<u32>())
  for edit part in parts { part.reserve_exact(part_size) }
  for i, run in runs {
    invariant are_parts(parts, part_bits, prints_of(runs[..i]))

    if runs.get(i + 2) is some(later) { prefetch_all(later.prints) }
    for j, print in run.prints {
      invariant are_parts(parts, part_bits, prints_of(runs[..i]) + run.prints[..j])

      // Otherwise the stores would wait for the cache one after another.
      edit part = parts[part_of(print, part_bits)]
      part.prefetch(part.size + 32)
      part.push(print)
    }
  }

  parts
}

fn runs_in(prints: [u32]) -> List<Run> {
  claim prints_of(result) == prints

  var runs = List<Run>(), at: Size = 0
  while at < prints.size {
    end = min(at + bucket_room, prints.size)
    runs.push(Run { prints: prints[at..end] })
    at = end
  }

  runs
}

fn Finder.search(edit self, runs: [Run]) -> List<u32> {
  claim has_new_repeats(result, [], prints_of(runs))

  @start(runs)
  var repeats = List<u32>()
  for index in 0..runs.size {
    invariant @seen == prints_of(runs[..index]), has_new_repeats(repeats, [], @seen)

    repeats.extend(@add(runs, index))
  }

  repeats
}

// The runs then have to be added in order.
fn Finder.start(edit self, runs: [Run]) {
  claim @seen.is_empty()

  @sieve.reset(print_count_of(runs))
  @seen = proof_only([])
}

// Returns each of this run's prints that's equal to an earlier one.
fn Finder.add(edit self, runs: [Run], index: Size) -> List<u32> {
  require index < runs.size
  proved require @seen == prints_of(runs[..index])
  claim @seen == prints_of(runs[..index + 1])
  claim has_new_repeats(result, old @seen, @seen)

  run = runs[index].prints
  if runs.get(index + 2) is some(later) { prefetch_all(later.prints) }
  edit masks = @masks[..run.size]
  make_masks(run, edit masks)

  var repeats = List<u32>(), at: Size = 0
  loop {
    invariant has_new_repeats(repeats, @seen, @seen + run[..at])

    added = @sieve.add_while_new(run[at..], masks[at..], proof_only(@seen + run[..at]))
    at += added
    if at == run.size { break }

    print = run[at]
    if has_print(run[..at], print) or is_in_runs(runs[..index], print) { repeats.push(print) }
    at += 1
  }

  @seen = proof_only(@seen + run)
  repeats
}

inline fn is_in_runs(runs: [Run], print: u32) -> Bool {
  claim result == prints_of(runs).has(print)

  runs.any(run => has_print(run.prints, print))
}

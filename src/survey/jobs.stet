// Hands out numbered jobs to the cores. Each core keeps its buffers, and takes the next number
// until the work is done.
import cores

pub data JobCounter { taken: Size = 0 }

pub fn JobCounter.next(edit self) -> Size {
  job = @taken
  @taken += 1
  job
}

pub locked port Jobs = JobCounter { next }

pub fn workers() -> List<Int> { List.filled_by(cores.count(), i => i) }

// A proof doesn't know what the counter gives each core, so this is checked on every run.
pub fn check_each_done_once(done: [Int], count: Size) {
  claim is_permutation(done, range_list(0, count))

  sorted = done.sorted()
  if sorted != List.filled_by(count, i => i) { panic("each job is done exactly once") }
}

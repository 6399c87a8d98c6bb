// Checks that dividing undoes multiplying by each of the 4,294,967,295 nonzero words, with a
// different dividend for each. It takes minutes of processor time.
import ../src/nimber

const block_bits = 24

fn count_mistakes(block: Int) -> Int {
  var mistakes = 0
  for n in max(block << block_bits, 1)..(block + 1) << block_bits {
    b = u32(n)
    a = b *% 0x9e37_79b9  // The factor is odd, so this is never zero.
    mistakes += Int(nimber.divide(nimber.multiply(a, b), b) != a)
  }

  mistakes
}

fn main() -> u8 {
  var blocks = List.filled(1 << (32 - block_bits), 0)
  blocks.parallel_each((block, edit mistakes) => { mistakes = count_mistakes(block) })
  Console.print("{blocks.sum()} mistakes")
  if blocks.sum() == 0 { 0 } else { 1 }
}

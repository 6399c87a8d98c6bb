// The prover is slow to rearrange an XOR of calls, so proofs cite these.

pub proof fn cancels(a: u32, b: u32) {
  claim a ^ b ^ b == a, a ^ b ^ a == b, a ^ (a ^ b) == b, a ^ b == b ^ a
  claim (a ^ b == 0) == (a == b)
}

pub proof fn regroups(a: u32, b: u32, c: u32) {
  claim a ^ b ^ c == a ^ (b ^ c), a ^ b ^ c == a ^ c ^ b
}

pub proof fn lowers_a_term(change: u32, a: u32, b: u32) {
  claim if a ^ b ^ change < a ^ b { a ^ change < a or b ^ change < b }
}

pub proof fn interchanges(a: u32, b: u32, c: u32, d: u32) {
  claim (a ^ b) ^ (c ^ d) == (a ^ c) ^ (b ^ d)
}

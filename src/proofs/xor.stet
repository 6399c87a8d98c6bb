// The prover is slow to rearrange an XOR of calls, so proofs cite these.

pub proof fn cancels(a: u32, b: u32) {
  claim a ^ b ^ b == a, a ^ b ^ a == b, a ^ (a ^ b) == b, a ^ b == b ^ a
  claim (a ^ b == 0) == (a == b)
}

pub proof fn regroups(a: u32, b: u32, c: u32) {
  claim a ^ b ^ c == a ^ (b ^ c), a ^ b ^ c == a ^ c ^ b
}

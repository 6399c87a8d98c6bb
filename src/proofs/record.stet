part of record

proof fn bad_start_is_bad(lines: [List<u8>], count: Int) {
  require 0 <= count <= lines.size
  decreases lines.size
  claim if is_record(lines) { is_record(lines[..count]) }

  if count < lines.size { bad_start_is_bad(lines[..lines.size - 1], count) }
}

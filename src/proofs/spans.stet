// A span whose fields are all accepted is made of simple lines, with just those numbers.
part of scanner

// Where a number starts, which is just after the separator before it.
spec fn start_of(lasts: [Int], index: Int) -> Int {
  require 0 <= index <= lasts.size

  if index == 0 { margin_before } else { lasts[index - 1] + 1 }
}

spec fn are_digits(text: [u8], from: Int, to: Int) -> Bool {
  0 <= from <= to <= text.size and every at in from..to { is_digit(text[at]) }
}

proof fn digits_lie_between(text: [u8], end: Int, index: Int) {
  require margin_before <= end <= text.size

  spec lasts = separators(text, end)

  require 0 <= index <= lasts.size
  decreases end

  claim are_digits(
    text,
    start_of(lasts, index),
    if index < lasts.size { lasts[index] } else { end },
  )

  if end > margin_before and index <= separators(text, end - 1).size {
    digits_lie_between(text, end - 1, index)
  }
}

proof fn simple_line(line: [u8], space: Int, mat: Mat) {
  require 0 <= space < line.size, line[space] == ' '
  require listing.coordinate(line[..space]) == mat.row,
    listing.coordinate(line[space + 1..]) == mat.column
  claim not line.has('\n'), is_good_line(line), mats_on(line) == [mat]

  rest = line[space..]
  prove rest.word_start(0) == 1, rest.word_end(2) == rest.size
}

spec fn is_span(text: [u8]) -> Bool {
  text.size > margin_before + margin_after
    and text[margin_before - 1] == '\n'
    and text[text.size - margin_after - 1] == '\n'
}

spec fn are_converted(fields: [u8], text: [u8], numbers: [u32]) -> Bool {
  require is_span(text)

  lasts = separators(text, text.size - margin_after)
  has_fields(fields, text, lasts)
    and numbers.size == lasts.size
    and every index, number in numbers { is_converted(fields, index, number) }
}

proof fn nth_coordinate(fields: [u8], text: [u8], numbers: [u32], index: Int) {
  require is_span(text), are_converted(fields, text, numbers), 0 <= index < numbers.size

  spec lasts = separators(text, text.size - margin_after)

  require text[start_of(lasts, index) - 1] is ' ' | '\n'

  claim start_of(lasts, index) < lasts[index],
    text[lasts[index]] == if index % 2 == 0 { ' ' } else { '\n' }
  claim listing.coordinate(text[start_of(lasts, index)..lasts[index]]) == numbers[index]

  digits_lie_between(text, text.size - margin_after, index)
  field_is_coordinate(text, start_of(lasts, index), lasts[index], numbers[index], index % 2 == 0)
}

proof fn first_lines_are_simple(fields: [u8], text: [u8], numbers: [u32], count: Int) {
  require is_span(text), are_converted(fields, text, numbers), 0 <= 2 * count <= numbers.size

  spec lasts = separators(text, text.size - margin_after)
  spec end = start_of(lasts, 2 * count)

  decreases count

  claim text[end - 1] == '\n', is_good_text(text[margin_before..end])
  claim mats_in(text[margin_before..end]) == paired(numbers)[..count]

  if count > 0 {
    first_lines_are_simple(fields, text, numbers, count - 1)
    nth_coordinate(fields, text, numbers, 2 * count - 2)
    nth_coordinate(fields, text, numbers, 2 * count - 1)
    (start, space) = (start_of(lasts, 2 * count - 2), lasts[2 * count - 2])
    line = text[start..end - 1]
    simple_line(line, space - start, paired(numbers)[count - 1])
    listing.line_with_ending(text[start..end], line.size)
    listing.slices_join(text, margin_before, start, end)
  }
}

proof fn span_is_simple(fields: [u8], text: [u8], numbers: [u32]) {
  require is_span(text), are_converted(fields, text, numbers), numbers.size % 2 == 0

  spec span = text[margin_before..text.size - margin_after]
  claim is_good_text(span), mats_in(span) == paired(numbers)

  first_lines_are_simple(fields, text, numbers, numbers.size / 2)
}

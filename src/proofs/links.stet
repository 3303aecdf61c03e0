// Lemmas for the claims in links.stet.
part of links

proof fn plain_text_is_kept(text: [u8], targets: Targets, from: Int, to: Int) {
  require 0 <= from <= to <= text.size, every at in from..to { not is_link_at(text, at, targets) }
  claim relinked(text, targets, from) == text[from..to] + relinked(text, targets, to)
  decreases to - from

  if from < to { plain_text_is_kept(text, targets, from + 1, to) }
}

proof fn part_has_no_links(text: [u8], targets: Targets, from: Int, to: Int) {
  require 0 <= from <= to <= text.size, every at in from..to { not is_link_at(text, at, targets) }
  claim has_no_links(text[from..to], targets)
  prove every at in 0..to - from { not is_link_at(text[from..to], at, targets) } by {
    if id_at(text[from..to], at) is not none {
      has_only_id_bytes(text[from..to], at, 36)
      same_bytes_read_alike(text[from..to], at, text, from + at, 36)
    }
  }
}

// No id runs across either end of "missing", since 'm' and 'g' aren't hex digits.
proof fn joining_makes_no_link(left: [u8], right: [u8], targets: Targets) {
  require has_no_links(left, targets), has_no_links(right, targets)
  require left.size == 0 or left[left.size - 1] == 'g' or right.size > 0 and right[0] == 'm'
  claim has_no_links(left + right, targets)
  prove every at in 0..left.size + right.size { not is_link_at(left + right, at, targets) } by {
    joined = left + right
    if id_at(joined, at) is not none {
      has_only_id_bytes(joined, at, 36)
      if at >= left.size {
        same_bytes_read_alike(joined, at, right, at - left.size, 36)
      } else {
        // An id that ran across the join would have one of those letters.
        prove joined[left.size - 1] == 'g' or joined[left.size] == 'm'
        prove end_of(joined, at, 36) <= left.size  // This one ends before the join.

        // So it's all in `left`, which has no links.
        same_bytes_read_alike(joined, at, left, at, 36)
      }
    }
  }
}

proof fn plain_text_reads_as_it_is(text: [u8], at: Int, count: Int, i: Int) {
  require 0 <= i < count, 0 <= at < text.size - i, every k in at..=at + i { text[k] != '%' }
  claim decoded(text, at, count).size > i and decoded(text, at, count)[i] == text[at + i]
  decreases i

  if i > 0 { plain_text_reads_as_it_is(text, at + 1, count - 1, i - 1) }
}

spec fn is_id_char(char: u8) -> Bool { char == '-' or digit_of(char) < 16 }

// Whether `count` of an id's characters are written at `at`.
spec fn has_id_chars(text: [u8], at: Int, count: Int) -> Bool {
  chars = decoded(text, at, count)
  chars.size == count and every i in 0..count { is_id_char(chars[i]) }
}

proof fn has_only_id_bytes(text: [u8], at: Int, count: Int) {
  require at <= text.size, has_id_chars(text, at, count)
  claim end_of(text, at, count) <= text.size
  claim every i in at..end_of(text, at, count) { text[i] == '%' or is_id_char(text[i]) }
  decreases count

  if count > 0 {
    has_only_id_bytes(text, at + if is_escape_at(text, at) { 3 } else { 1 }, count - 1)
  }
}

// How an id is read doesn't depend on what's around it.
proof fn same_bytes_read_alike(text: [u8], at: Int, other: [u8], other_at: Int, count: Int) {
  require has_id_chars(text, at, count), 0 <= at, end_of(text, at, count) <= text.size
  require 0 <= other_at <= other.size - (end_of(text, at, count) - at)
  require every i in at..end_of(text, at, count) { other[i - at + other_at] == text[i] }
  claim decoded(other, other_at, count) == decoded(text, at, count)
  decreases count

  if count > 0 {
    size = if is_escape_at(text, at) { 3 } else { 1 }
    same_bytes_read_alike(text, at + size, other, other_at + size, count - 1)
  }
}

// Lemmas for the claims in links.stet.
part of links

proof fn plain_text_is_kept(text: [u8], targets: Targets, from: Int, to: Int) {
  require 0 <= from <= to <= text.size, every at in from..to { not is_link_at(text, at, targets) }
  claim relinked(text, targets, from) == text[from..to] + relinked(text, targets, to)
  decreases to - from

  if from < to { plain_text_is_kept(text, targets, from + 1, to) }
}

proof fn part_has_no_links(text: [u8], targets: Targets, from: Int, to: Int) {
  require 0 <= from <= to <= text.size, every at in from..to { not is_link_at(text, at, targets) }
  claim has_no_links(text[from..to], targets)
  prove every at in 0..to - from { not is_link_at(text[from..to], at, targets) }
}

// No id runs across either end of "missing", since 'm' and 'g' aren't hex digits.
proof fn joining_makes_no_link(left: [u8], right: [u8], targets: Targets) {
  require has_no_links(left, targets), has_no_links(right, targets)
  require left.size == 0 or left[left.size - 1] == 'g' or right.size > 0 and right[0] == 'm'
  claim has_no_links(left + right, targets)
  prove every at in 0..=left.size + right.size - 36 {
    not is_link_at(left + right, at, targets)
  } by {
    window = (left + right)[at..at + 36]
    if at >= left.size {
      prove window == right[at - left.size..at - left.size + 36]
    } else if at + 36 > left.size {
      // An id that ran across the join would have one of those letters.
      prove window[left.size - 1 - at] == 'g' or window[left.size - at] == 'm'
    }
  }
}

// An id that began any sooner would need a hyphen where this one has a digit.
proof fn ids_overlap_by_one_group(text: [u8], at: Int) {
  require id_at(text, at) is not none
  claim every next in at + 1..at + 28 { id_at(text, next) is none }
  prove every next in at + 1..at + 28 { id_at(text, next) is none } by {
    if id_at(text, next) is not none {
      (first, second) = (text[at..at + 36], text[next..next + 36])
      prove first[next - at + 8] == '-'
      prove next - at is 5 | 10 | 15
      prove first[28] == '-'
    }
  }
}

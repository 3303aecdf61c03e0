// Finds and rewrites the links in a teacher's text. Ids are UUIDs, so one can't turn up by chance.
// Each mention of one therefore counts as a link, whether it's in a path, a full URL, Markdown or
// HTML, and no syntax has to be understood.
part proofs/links

import uuid { Uuid }

// For the old course and each of its pieces, the id of its copy, or none if it's left behind.
pub type Targets = Map<Uuid, Uuid?>

const id_size = 36

// Stands in for the id of a piece that's left behind. It's no longer than an id, so a text stays
// within its limit. Neither of its ends is a hex digit, so it can't become part of another id.
const missing: Str = "missing"

// The server decodes a path before it reads an id, so any of an id's characters may be written as a
// percent-escape, such as %2D for a hyphen.
spec fn is_escape_at(text: [u8], at: Int) -> Bool {
  0 <= at <= text.size - 3
    and text[at] == '%'
    and digit_of(text[at + 1]) < 16
    and digit_of(text[at + 2]) < 16
}

// The `count` characters that are written from `at` on, or fewer if the text ends.
spec fn decoded(text: [u8], at: Int, count: Int) -> [u8] {
  decreases count
  claim result.size <= max(count, 0)

  if count <= 0 or not (0 <= at < text.size) { return [] }
  if is_escape_at(text, at) {
    [u8(digit_of(text[at + 1]) * 16 + digit_of(text[at + 2]))] + decoded(text, at + 3, count - 1)
  } else {
    [text[at]] + decoded(text, at + 1, count - 1)
  }
}

// Where those characters end.
spec fn end_of(text: [u8], at: Int, count: Int) -> Int {
  decreases count
  claim result >= at + count

  if count <= 0 { return at }
  end_of(text, at + if is_escape_at(text, at) { 3 } else { 1 }, count - 1)
}

// The id that's written at `at`, in capitals or not.
spec fn id_at(text: [u8], at: Int) -> Uuid? { uuid.parse(decoded(text, at, 36)) }

pub spec fn mentions(text: [u8], id: Uuid) -> Bool {
  any at in 0..text.size { id_at(text, at) == some(id) }
}

spec fn is_link_at(text: [u8], at: Int, targets: Targets) -> Bool {
  id_at(text, at) is some(id) and targets.has(id)
}

pub spec fn has_no_links(text: [u8], targets: Targets) -> Bool {
  every at in 0..text.size { not is_link_at(text, at, targets) }
}

// The text from `at` on, with each link replaced, and every other byte as it was.
pub spec fn relinked(text: [u8], targets: Targets, at: Int) -> [u8] {
  decreases text.size - at

  if not (0 <= at < text.size) { return [] }
  if id_at(text, at) is some(old_id) and targets.get(old_id) is some(target) {
    replacement = if target is some(new_id) { uuid.text_of(new_id) } else { "missing".bytes }
    replacement + relinked(text, targets, end_of(text, at, 36))
  } else {
    [text[at]] + relinked(text, targets, at + 1)
  }
}

data Link { at: Size, old_id: Uuid, new_id: Uuid? }

// The first link that starts at `from` or later.
fn next_link(text: Str, from: Size, targets: Targets) -> Link? {
  claim every at in from..(if result is some(link) { link.at } else { text.size }) {
    not is_link_at(text, at, targets)
  }

  claim if result is some(link) {
    from <= link.at <= text.size - id_size
      and id_at(text, link.at) == some(link.old_id)
      and targets.get(link.old_id) == some(link.new_id)
  }

  var at = from
  while at <= text.size - id_size {
    // The tests for the outer hyphens save parsing at nearly every byte.
    if text.bytes[at + 8] == '-'
        and text.bytes[at + 23] == '-'
        and uuid.parse(text.bytes[at..at + id_size]) is some(old_id)
        and targets.get(old_id) is some(new_id) {
      return Link { at, old_id, new_id }
    }

    at += 1
  }

  none
}

// Points each link at its target's copy, and leaves the rest of the text as it is.
pub fn rewire(text: Str, targets: Targets) -> Text {
  // Whatever the text and the new ids are, no old id is left.
  claim has_no_links(result, targets)

  // Nothing but the links is changed, unless that would have made an old id.
  claim if has_no_links(text, targets) { result == text }
  claim if has_no_links(relinked(text, targets, 0), targets) {
    result == relinked(text, targets, 0)
  }

  var rewired = "", done = 0
  rewired.reserve(text.size)
  while next_link(text, done, targets) is some(link) {
    invariant rewired + relinked(text, targets, done) == relinked(text, targets, 0)

    proof plain_text_is_kept(text, targets, done, link.at)
    rewired.add(text[done..link.at])
    if link.new_id is some(id) { rewired.add("{id}") } else { rewired.add(missing) }
    done = link.at + id_size
  }

  proof plain_text_is_kept(text, targets, done, text.size)
  rewired.add(text[done..])
  if done == 0 or next_link(rewired, 0, targets) is none { return rewired }

  // A new id's last digits can complete an old id that followed it with its first digits cut off.
  without_links(rewired, targets)
}

// Breaks every link, even one whose target is copied.
fn without_links(text: Str, targets: Targets) -> Text {
  claim has_no_links(result, targets)

  var cleared = "", done = 0
  while next_link(text, done, targets) is some(link) {
    // What's done has no link, and ends in a letter that no id can run across.
    invariant has_no_links(cleared, targets)
    invariant cleared.size == 0 or cleared.bytes[cleared.size - 1] == 'g'

    proof part_has_no_links(text, targets, done, link.at)
    proof joining_makes_no_link(cleared + text[done..link.at], missing, targets)
    cleared.add(text[done..link.at])
    cleared.add(missing)
    done = link.at + id_size
  }

  proof part_has_no_links(text, targets, done, text.size)
  cleared.add(text[done..])
  cleared
}

// The old ids of the pieces that the text links to, and that are left behind.
pub fn broken(text: Str, targets: Targets) -> List<Uuid> {
  claim every id: Uuid {
    result.has(id) == (mentions(text, id) and targets.get(id) == some(none))
  }

  var ids = List<Uuid>(), done = 0
  while next_link(text, done, targets) is some(link) {
    invariant every at in 0..done {
      if id_at(text, at) is some(id) and targets.get(id) == some(none) { ids.has(id) }
    }

    if link.new_id is none { ids.push(link.old_id) }
    proof ids_overlap_by_one_group(text, link.at)
    done = link.at + id_size - 8  // The next one's first 8 digits may be this one's last.
  }

  ids
}

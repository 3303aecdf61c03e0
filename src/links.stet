// Finds and rewrites the links in a teacher's text. Ids are UUIDs, so one can't turn up by chance.
// Each mention of one therefore counts as a link, whether it's in a path, a full URL, Markdown or
// HTML, and no syntax has to be understood but percent-escapes.
part proofs/links

import uuid { Uuid }

// For the old course and each of its pieces, the id of its copy, or none if it's left behind.
pub type Targets = Map<Uuid, Uuid?>

const id_size = 36

// Stands in for the id of a piece that's left behind. It's no longer than an id, so a text stays
// within its limit. Neither of its ends is a hex digit, so it can't become part of another id.
const missing: Str = "missing"

// The server decodes a path before it reads an id, so any of an id's characters may be written as a
// percent-escape, such as %2D for a hyphen.
spec fn is_escape_at(text: [u8], at: Int) -> Bool {
  0 <= at <= text.size - 3
    and text[at] == '%'
    and digit_of(text[at + 1]) < 16
    and digit_of(text[at + 2]) < 16
}

// The `count` characters that are written from `at` on, or fewer if the text ends.
spec fn decoded(text: [u8], at: Int, count: Int) -> [u8] {
  decreases count
  claim result.size <= max(count, 0)

  if count <= 0 or not (0 <= at < text.size) { return [] }
  if is_escape_at(text, at) {
    [u8(digit_of(text[at + 1]) * 16 + digit_of(text[at + 2]))] + decoded(text, at + 3, count - 1)
  } else {
    [text[at]] + decoded(text, at + 1, count - 1)
  }
}

// Where those characters end.
spec fn end_of(text: [u8], at: Int, count: Int) -> Int {
  decreases count
  claim result >= at + count

  if count <= 0 { return at }
  end_of(text, at + if is_escape_at(text, at) { 3 } else { 1 }, count - 1)
}

// The id that's written at `at`, in capitals or not.
spec fn id_at(text: [u8], at: Int) -> Uuid? { uuid.parse(decoded(text, at, 36)) }

pub spec fn mentions(text: [u8], id: Uuid) -> Bool {
  any at in 0..text.size { id_at(text, at) == some(id) }
}

spec fn is_link_at(text: [u8], at: Int, targets: Targets) -> Bool {
  id_at(text, at) is some(id) and targets.has(id)
}

pub spec fn has_no_links(text: [u8], targets: Targets) -> Bool {
  every at in 0..text.size { not is_link_at(text, at, targets) }
}

// The text from `at` on, with each link replaced, and every other byte as it was.
pub spec fn relinked(text: [u8], targets: Targets, at: Int) -> [u8] {
  decreases text.size - at

  if not (0 <= at < text.size) { return [] }
  if id_at(text, at) is some(old_id) and targets.get(old_id) is some(target) {
    replacement = if target is some(new_id) { uuid.text_of(new_id) } else { "missing".bytes }
    replacement + relinked(text, targets, end_of(text, at, 36))
  } else {
    [text[at]] + relinked(text, targets, at + 1)
  }
}

// Whether the ninth character from `at` could be a hyphen. It saves reading an id at nearly every
// byte of a text.
fn may_start_id(text: [u8], at: Size) -> Bool {
  require at <= text.size - id_size
  claim if id_at(text, at) is not none { result }

  if text[at..=at + 8].count(byte => byte == '%') == 0 {
    proof plain_text_reads_as_it_is(text, at, 36, 8)
    return text[at + 8] == '-'
  }

  var ninth = at
  for i in 0..8 {
    invariant at + i <= ninth <= at + 3 * i
    invariant if id_at(text, at) is not none {
      decoded(text, ninth, 36 - i) == decoded(text, at, 36)[i..]
    }

    ninth += if text[ninth] == '%' { 3 } else { 1 }
  }

  text[ninth] == '-' or text[ninth] == '%' and text[ninth + 1] == '2'
}

// The id that's written at `at`, and where it ends.
fn read_id(text: [u8], at: Size) -> (Uuid, Size)? {
  claim if result is some((id, end)) {
    id_at(text, at) == some(id) and end == end_of(text, at, 36) and end <= text.size
  } else {
    id_at(text, at) is none
  }

  var plain = [u8(0); id_size], end = at
  for i in 0..id_size {
    invariant plain[..i] + decoded(text, end, 36 - i) == decoded(text, at, 36)
    invariant end_of(text, end, 36 - i) == end_of(text, at, 36)
    invariant i == 0 or end <= text.size

    (char, size) = try read_char(text, end)

    // Stopping here keeps a text of hyphens quick.
    if (i is 8 | 13 | 18 | 23) != (char == '-') { return none }
    if char != '-' and char.to_digit(16) is none { return none }
    plain[i] = char
    end += size
  }

  (try uuid.parse(plain), end)
}

// The character that's written at `at`, and how many bytes it takes.
fn read_char(text: [u8], at: Size) -> (u8, Size)? {
  byte = try text.get(at)
  if byte == '%'
      and at <= text.size - 3
      and text[at + 1].to_digit(16) is some(high)
      and text[at + 2].to_digit(16) is some(low) {
    return (u8(high * 16 + low), 3)
  }

  (byte, 1)
}

data Link { at: Size, end: Size, old_id: Uuid, new_id: Uuid? }

// The first link that starts at `from` or later.
fn next_link(text: Str, from: Size, targets: Targets) -> Link? {
  claim every at in from..(if result is some(link) { link.at } else { text.size }) {
    not is_link_at(text, at, targets)
  }

  claim if result is some(link) {
    from <= link.at < link.end <= text.size
      and link.end == end_of(text, link.at, 36)
      and id_at(text, link.at) == some(link.old_id)
      and targets.get(link.old_id) == some(link.new_id)
  }

  var at = from
  while at <= text.size - id_size {
    if may_start_id(text, at)
        and read_id(text, at) is some((old_id, end))
        and targets.get(old_id) is some(new_id) {
      return Link { at, end, old_id, new_id }
    }

    at += 1
  }

  prove every late in at..text.size { id_at(text, late) is none } by {
    if id_at(text, late) is not none { has_only_id_bytes(text, late, 36) }
  }

  none
}

// Points each link at its target's copy, and leaves the rest of the text as it is.
pub fn rewire(text: Str, targets: Targets) -> Text {
  // Whatever the text and the new ids are, no old id is left.
  claim has_no_links(result, targets)

  // Nothing but the links is changed, unless that would have made an old id.
  claim if has_no_links(text, targets) { result == text }
  claim if has_no_links(relinked(text, targets, 0), targets) {
    result == relinked(text, targets, 0)
  }

  var rewired = "", done = 0
  rewired.reserve(text.size)
  while next_link(text, done, targets) is some(link) {
    invariant rewired + relinked(text, targets, done) == relinked(text, targets, 0)

    proof plain_text_is_kept(text, targets, done, link.at)
    rewired.add(text[done..link.at])
    if link.new_id is some(id) { rewired.add("{id}") } else { rewired.add(missing) }
    done = link.end
  }

  proof plain_text_is_kept(text, targets, done, text.size)
  rewired.add(text[done..])
  if done == 0 or next_link(rewired, 0, targets) is none { return rewired }

  // A new id's last digits can complete an old id that followed it with its first digits cut off.
  without_links(rewired, targets)
}

// Breaks every link, even one whose target is copied.
fn without_links(text: Str, targets: Targets) -> Text {
  claim has_no_links(result, targets)

  var cleared = "", done = 0
  while next_link(text, done, targets) is some(link) {
    // What's done has no link, and ends in a letter that no id can run across.
    invariant has_no_links(cleared, targets)
    invariant cleared.size == 0 or cleared.bytes[cleared.size - 1] == 'g'

    proof part_has_no_links(text, targets, done, link.at)
    proof joining_makes_no_link(cleared + text[done..link.at], missing, targets)
    cleared.add(text[done..link.at])
    cleared.add(missing)
    done = link.end
  }

  proof part_has_no_links(text, targets, done, text.size)
  cleared.add(text[done..])
  cleared
}

// The old ids of the pieces that the text links to, and that are left behind.
pub fn broken(text: Str, targets: Targets) -> List<Uuid> {
  claim every id: Uuid {
    result.has(id) == (mentions(text, id) and targets.get(id) == some(none))
  }

  var ids = List<Uuid>(), done = 0
  while next_link(text, done, targets) is some(link) {
    invariant every at in 0..done {
      if id_at(text, at) is some(id) and targets.get(id) == some(none) { ids.has(id) }
    }

    if link.new_id is none { ids.push(link.old_id) }
    done = link.at + 1  // The next one's first digits may be this one's last.
  }

  ids
}

// Finds and rewrites the links in a teacher's text. Ids are UUIDs, so one can't turn up by chance.
// Each mention of one therefore counts as a link, whether it's in a path, a full URL, Markdown or
// HTML, and no syntax has to be understood.
import uuid { Uuid }

// For the old course and each of its pieces, the id of its copy, or none if it's left behind.
pub type Targets = Map<Uuid, Uuid?>

const id_size = 36

// Stands in for the id of a piece that's left behind. It's no longer than an id, so a text stays
// within its limit. Neither of its ends is a hex digit, so it can't become part of another id.
const missing: Str = "missing"

data Link { at: Size, old_id: Uuid, new_id: Uuid? }

fn find_links(text: Str, targets: Targets) -> List<Link> {
  var links = List<Link>(), at = 0
  while at <= text.size - id_size {
    // The test for the first hyphen saves parsing at nearly every byte.
    if text.bytes[at + 8] == '-'
        and uuid.parse(text.bytes[at..at + id_size]) is some(old_id)
        and targets.get(old_id) is some(new_id) {
      links.push(Link { at, old_id, new_id })
      at += id_size
    } else {
      at += 1
    }
  }

  links
}

// Points each link at its target's copy, and leaves the rest of the text as it is.
pub fn rewire(text: Str, targets: Targets) -> Text {
  var rewired = "", done = 0
  for link in find_links(text, targets) {
    rewired.add(text[done..link.at])
    if link.new_id is some(id) { rewired.add("{id}") } else { rewired.add(missing) }
    done = link.at + id_size
  }

  rewired.add(text[done..])
  rewired
}

// The old ids of the pieces that the text links to, and that are left behind.
pub fn broken(text: Str, targets: Targets) -> List<Uuid> {
  find_links(text, targets).filter(link => link.new_id is none).map(link => link.old_id)
}

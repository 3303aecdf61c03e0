import ./samples { id }

// 1 is the course, 2 is copied and 3 is left behind.
fn targets() -> Targets {
  Map.of_pairs([(id(1), some(id(101))), (id(2), some(id(102))), (id(3), none)])
}

test "a link is rewired in any syntax" {
  expect rewire("See [the lab](/courses/{id(1)}/assignments/{id(2)}).", targets())
    == "See [the lab](/courses/{id(101)}/assignments/{id(102)})."
  expect rewire("https://school.example/go?to=%2Fcourses%2F{id(1)}#top", targets())
    == "https://school.example/go?to=%2Fcourses%2F{id(101)}#top"
}

test "a link to what's left behind is broken, and one to another course is kept" {
  text = "/courses/{id(1)}/modules/{id(3)} and /courses/{id(4)}"
  expect rewire(text, targets()) == "/courses/{id(101)}/modules/missing and /courses/{id(4)}"
  expect broken(text, targets()) == [id(3)]
}

type Fragment =
  | copied
  | shouted
  | left_behind
  | foreign
  | start_of_id
  | hex
  | hyphen
  | accent
  | words(Text)

test "rewiring agrees with replacing each id in turn" (fragments: List<Fragment>) {
  shouted = "{id(2)}".upper_ascii()
  text = fragments
    .map(fragment => match fragment {
      :copied => "{id(2)}"
      :shouted => copy shouted
      :left_behind => "{id(3)}"
      :foreign => "{id(4)}"
      :start_of_id => "{id(2)}".first_bytes(32) + ""
      :hex => "f"
      :hyphen => "-"
      :accent => "é"
      :words(words) => copy words
    })
    .join("")

  rewired = rewire(text, targets())
  expect rewired == text
    .replace("{id(2)}", "{id(102)}")
    .replace(shouted, "{id(102)}")
    .replace("{id(3)}", "missing")
  expect targets().all((old_id, _) => not rewired.lower_ascii().contains("{old_id}"))
  expect rewired.size <= text.size
  expect broken(text, targets()).size == text.count("{id(3)}")
}

test "a new id can't complete an old one that follows it with its start cut off" {
  old_id = Uuid { high: 0x7777_7777_2345_6789, low: 5 }
  new_id = Uuid { high: 1, low: 0x7777_7777 }
  with_both: Targets = Map.of_pairs([(id(1), some(new_id)), (old_id, some(id(102)))])
  cut = each(1..=8)
  rewired = rewire("See {id(1)}{"{old_id}"[cut..]}.", with_both)
  expect rewired == "See {"{new_id}"[..36 - cut]}missing."
}

test "a link is reported as broken even if it shares digits with the one before" {
  overlapping = Uuid { high: 0x2000_0000_2345_6789, low: 5 }
  with_both: Targets = Map.of_pairs([(id(2), some(id(101))), (overlapping, none)])
  expect broken("{id(2)}{"{overlapping}"[1..]}", with_both) == [overlapping]
}

type Spelling = plain | capital | escaped | escaped_capital | capital_escape

fn spelled(piece: Uuid, spellings: [Spelling; 36]) -> Text {
  var text = ""
  for at, byte in "{piece}".bytes {
    capital = "{Char(byte)}".upper_ascii()
    text.add(match spellings[at] {
      :plain => "{Char(byte)}"
      :capital => capital
      :escaped => "%{Int(byte).hex(2)}"
      :escaped_capital => "%{Int(capital.bytes[0]).hex(2)}"
      :capital_escape => "%{Int(byte).hex(2)}".upper_ascii()
    })
  }

  text
}

test "an id is a link however a path may spell it, and other escapes are kept" (
  spellings: [Spelling; 36],
) {
  (copied, left_behind) = (spelled(id(2), spellings), spelled(id(3), spellings))
  expect uuid.parse(copied.bytes.percent_decode() else panic("the test's escape is wrong")) == id(2)

  rest = "%2F{spelled(id(4), spellings)} é%41 100%"
  text = "%2F{copied}{left_behind}{rest}"
  expect rewire(text, targets()) == "%2F{id(102)}missing{rest}"
  expect Set.of(broken(text, targets())) == Set.of([id(3)])
}

// Compares the marks with a plain list of flags, over several words.

const slots = 200

type Slot = Int where 0 <= it < slots
type Bound = Int where 0 <= it <= slots
type Step = mark(Slot) | turn | clear_earlier(Bool)
data Flags { is_recent: Bool = false, is_earlier: Bool = false }

test "any steps leave the plain version's marks" (
  steps: List<Step>,
  from: Bound,
  to: Bound,
  room: Bound,
  only_earlier: Bool,
) {
  var marks = Marks.new(slots), plain = List.filled(slots, Flags {})
  for step in steps {
    match step {
      :mark(slot) => {
        marks.mark_recent(slot)
        plain[slot].is_recent = true
      }
      :turn => {
        marks.turn()
        plain = plain.map(it => Flags { is_recent: it.is_earlier, is_earlier: it.is_recent })
      }
      :clear_earlier(as_recent) => {
        marks.clear_earlier(as_recent)
        plain = plain.map(it => Flags { is_recent: it.is_recent or (as_recent and it.is_earlier) })
      }
    }
  }

  var expected = List<Int>()
  for slot, flags in plain {
    expect Flags { is_recent: marks.is_recent(slot), is_earlier: marks.is_earlier(slot) } == flags
    if from <= slot < to and not flags.is_recent and (flags.is_earlier or not only_earlier) {
      expected.push(slot)
    }
  }

  var found = List.filled(room, 0)
  count = marks.find_unchanged(from, to, only_earlier, edit found)
  expect found[..count] == expected.first_items(room)
}

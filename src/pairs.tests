import ./samples { listing_of }

// The ids after the pairs are in, and the problems of the unused ones, by rising position.
fn applied(ids: [Id?], given: [(Size, Id)]) -> (List<Id?>, List<Problem>) {
  var found = listing_of(ids)
  outcome = apply(edit found, Map.of_pairs(given), ["title"])
  (found.slots.map(slot => slot.id()), outcome.unused.values())
}

test "a pair can name a record at the start, in the middle or at the end" {
  expect applied([none, 4, none, 8, none], [(4, 99), (0, 1), (2, 5)]) == ([1, 4, 5, 8, 99], [])
}

test "a pair past the end, or for a record with an id, changes nothing" {
  expect applied([2, none, 8], [(0, 2), (2, 7), (3, 9)])
    == ([2, none, 8], [:has_id, :has_id, :past_the_end])
}

test "an id has to leave room for the rest of its gap" {
  pair: (Size, Id) = each((0, 3), (1, 1), (3, 3), (3, 6), (4, 4), (4, 7), (4, 8), (4, 20), (7, 8))
  ids: List<Id?> = [none, none, 3, none, none, none, 8, none]
  expect applied(ids, [pair]) == (ids, [:no_room])
}

test "pairs that contradict each other are both unused, and cost no other" {
  (first, second) = each((5, 5), (6, 5), (4, 5))
  expect applied([2, none, none, none, none, 20], [(1, first), (3, second), (4, 15)])
    == ([2, none, none, none, 15, 20], [:contradicted, :contradicted])
}

test "a pair that doesn't fit by itself contradicts nothing" {
  expect applied([2, none, none, 8], [(1, 9), (2, 5)]) == ([2, none, 5, 8], [:no_room])
}

test "a gap with too few ids takes no pair, and costs the other gaps none" {
  expect applied([none, 5, none, none, 6, none], [(0, 4), (2, 6), (5, 7)])
    == ([4, 5, none, none, 6, 7], [:no_room])
}

test "the largest id can be given" {
  top = Int.max_value()
  expect applied([none, none, 5, none], [(0, top), (3, top)]) == ([none, none, 5, top], [:no_room])
}

// A slow model: whether some list of rising ids has these pairs, and the ids that were read.
fn is_possible(seen: [Id?], pairs: [Pair]) -> Bool {
  var last = 0
  for at, known in seen {
    named = pairs.first_where(pair => pair.position == at)?.id
    if known is not none and named is not none { return false }
    id = known else named else last + 1
    if id <= last { return false }
    last = id
  }

  pairs.all(pair => pair.position < seen.size)
}

type Step = Int where 1 <= it <= 3
data Drawn { step: Step, is_lost: Bool, is_named: Bool, error: Step }

test "a pair is used just if it's possible, alone and with each other that is" (
  drawn: List<Drawn>,
) {
  var seen = List<Id?>(), pairs = List<Pair>(), id = 0
  for position, record in drawn {
    id += record.step
    seen.push(if record.is_lost { none } else { id })
    if record.is_named {
      pairs.push(Pair { position, id: max(id + 2 * (record.error - 2), 1) })
    }
  }

  possible = pairs.filter(pair => is_possible(seen, [pair]))
  expected = possible.filter(pair => possible.all(other => is_possible(seen, [pair, other])))

  var found = listing_of(seen)
  outcome = apply(edit found, Map.of(pairs.reversed(), pair => (pair.position, pair.id)), [])
  expect outcome.used == expected and outcome.unused.size == pairs.size - expected.size
  expect is_possible(seen, outcome.used)
  for at, slot in found.slots {
    expect slot.id() == (seen[at] else expected.first_where(pair => pair.position == at)?.id)
  }
}

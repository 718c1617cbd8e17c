import ./samples { listing_of }

fn inferred(ids: [Id?]) -> List<Id?> {
  var found = listing_of(ids)
  infer_ids(edit found, ["title"])
  found.slots.map(slot => slot.id())
}

test "gaps are found at the start, in the middle and at the end" {
  expect find(listing_of([none, 4, 5, none, none, 9, none])) == [
    Gap { position: 0, count: 1, previous_id: none, next_id: 4 },
    Gap { position: 3, count: 2, previous_id: 5, next_id: 9 },
    Gap { position: 6, count: 1, previous_id: 9, next_id: none },
  ]
}

test "an id is inferred only where no other would fit" {
  expect inferred([none, 2, none, none, 5]) == [1, 2, 3, 4, 5]
  expect inferred([none, 3, none, 6, none]) == [none, 3, none, 6, none]
}

type Fate = readable | destroyed | deleted

test "an inferred id is always the real one" (fates: List<Fate>) {
  var real = List<Id>(), seen = List<Id?>()
  for at, fate in fates {
    if fate == :deleted { continue }
    real.push(at + 1)
    seen.push(if fate == :readable { at + 1 } else { none })
  }

  for at, id in inferred(seen) { expect id == real[at] or (id is none and seen[at] is none) }
}

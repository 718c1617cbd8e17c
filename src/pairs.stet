// The ids that the user gives to lost records, and which of them can be used.
import json { Json }
import ./gaps { Gap }
import ./listing { Id, Listing, Slot }

pub data Pair { position: Size, id: Id }
pub Pair is Json

// Whether the text is like `2=5,40=77`, with no id 0 and no position twice. The numbers are
// compared as digits, since one that's too large for an Int is no reason to refuse a run.
pub fn is_list(text: Str) -> Bool {
  var positions = Set<Text>()
  for typed in text.split(',') {
    (position, some(id)) = typed.cut('=') else return false
    digits = significant_digits(position) else return false
    if positions.has(digits) or significant_digits(id) is none | some("") { return false }
    positions.add(digits)
  }

  true
}

// A whole number without the zeros at its start, so 0 is empty. Returns none for any other text.
fn significant_digits(number: Str) -> Str? {
  if number.is_empty() or not number.bytes.all(byte => byte.is_digit()) { return none }
  number[number.skip(0, "0")..]
}

// Reads one pair of such a list, and returns none if a number is too large.
pub fn parse(typed: Str) -> Pair? {
  (position, id) = typed.cut('=')
  Pair {
    position: try Size.of(try position.parse_digits(10)),
    id: try Id.of(try id?.parse_digits(10)),
  }
}

// The ids of such a list by their positions, without the pairs that are too large.
pub fn ids_by_position(list: Str) -> Map<Size, Id> {
  Map.of(list.split(',').filter_map(typed => parse(typed)), pair => (pair.position, pair.id))
}

// Why a pair can't be used.
pub table Problem | message: LogLine {
  too_large       | "its position or its id is too large"
  past_the_end    | "the list has no such position"
  has_id          | "that record has an id without it"
  no_room         | "that id doesn't fit between the record's neighbors"
  contradicted    | "it contradicts another pair"
}

// `used` goes by rising position, and `unused` has the other pairs' positions.
pub data Outcome { used: List<Pair> = [], unused: Map<Size, Problem> = Map() }

// Gives lost records the ids that are `given` for their positions, as if those were inferred. Each
// pair is judged by the listing as it was before any of them, so their order doesn't matter.
pub fn apply(edit found: Listing, given: Map<Size, Id>, fields: [Text]) -> Outcome {
  // **Only lost records.** Each pair that's used has named one, and no other slot has changed.
  claim has_put((old found).slots, found.slots, result.used, fields)
  claim identical(result, choose(old found, given))

  outcome = choose(found, given)
  for pair in outcome.used { gaps.give_id(edit found, pair.position, pair.id, fields) }

  outcome
}

fn choose(found: Listing, given: Map<Size, Id>) -> Outcome {
  // Each pair is either used or reported, and no other is used.
  claim go_by_position(result.used)
  claim every pair in result.used {
    given.get(pair.position) == pair.id and not result.unused.has(pair.position)
  }

  claim every position, id in given {
    result.unused.has(position) or result.used.has(Pair { position, id })
  }

  // **No true pair is refused.** If the list could have all these ids, each lost record gets its
  // own.
  claim every real: List<Id> {
    if gaps.could_be(real, found.slots) and are_true(given, real) {
      every position, _ in result.unused { found.id_at(position) is not none }
    }
  }

  // **No impossible id.** What's used leaves an id for every other record in its gap.
  claim every pair in result.used {
    any gap in gaps.find(found) { leaves_room(gap, pair, result.used) }
  }

  pairs = in_order(given)
  lost = gaps.find(found)

  var outcome = Outcome {}
  for done, pair in pairs {
    // Each pair that's been passed is in the one list where it belongs.
    invariant go_by_position(outcome.used)
    invariant every used in outcome.used {
      pairs[..done].has(used)
        and not outcome.unused.has(used.position)
        and is_usable(used, pairs, lost)
    }

    invariant every position, _ in outcome.unused {
      any earlier in pairs[..done] {
        earlier.position == position and not is_usable(earlier, pairs, lost)
      }
    }

    invariant every earlier in pairs[..done] {
      outcome.unused.has(earlier.position) or outcome.used.has(earlier)
    }

    if problem_with(pair, pairs, lost, found) is some(problem) {
      outcome.unused[pair.position] = problem
    } else {
      outcome.used.push(pair)
    }
  }

  prove every real: List<Id> {
    if gaps.could_be(real, found.slots) and are_true(given, real) {
      every pair in pairs {
        found.id_at(pair.position) is not none or is_usable(pair, pairs, lost)
      }
    }
  } by {
    true_pairs_are_usable(real, found, pairs)
  }

  outcome
}

fn in_order(given: Map<Size, Id>) -> List<Pair> {
  claim go_by_position(result)
  claim every pair in result { given.get(pair.position) == pair.id }
  claim every position, id in given { result.has(Pair { position, id }) }

  given.keys().sorted().map(position => Pair { position, id: given[position] })
}

fn problem_with(pair: Pair, pairs: [Pair], lost: [Gap], found: Listing) -> Problem? {
  proved require lost == gaps.find(found)
  claim (result is none) == is_usable(pair, pairs, lost)

  if pair.position >= found.slots.size { return :past_the_end }
  gap = lost.first_where(each => pair.is_in(each)) else return :has_id
  if not pair.fits(gap) { return :no_room }
  if pairs.any(other => other.fits(gap) and not pair.agrees_with(other)) { return :contradicted }
  none
}

fn Pair.is_in(self, gap: Gap) -> Bool { gap.position <= @position < gap.position + gap.count }

// Whether the record is in this gap, and its id leaves one for each of the gap's other records.
fn Pair.fits(self, gap: Gap) -> Bool {
  if not @is_in(gap) { return false }
  index = @position - gap.position
  @id - index > (gap.previous_id else 0)
    and not (gap.next_id is some(next) and @id > next - (gap.count - index))
}

// Whether the ids rise by enough to leave one for each record between the two.
fn Pair.agrees_with(self, other: Pair) -> Bool {
  if @position <= other.position {
    other.id - @id >= other.position - @position
  } else {
    @id - other.id >= @position - other.position
  }
}

spec fn are_true(given: Map<Size, Id>, real: [Id]) -> Bool {
  every position, id in given { real.get(position) == id }
}

spec fn is_usable(pair: Pair, pairs: [Pair], lost: [Gap]) -> Bool {
  any gap in lost {
    pair.fits(gap) and every other in pairs { not other.fits(gap) or pair.agrees_with(other) }
  }
}

// Real ids rise at least as fast as their positions, so true pairs fit and agree.
proof fn true_pairs_are_usable(real: [Id], found: Listing, pairs: [Pair]) {
  require gaps.could_be(real, found.slots)
  require every pair in pairs { real.get(pair.position) == pair.id }
  claim every pair in pairs {
    found.id_at(pair.position) is not none or is_usable(pair, pairs, gaps.find(found))
  }

  prove every pair in pairs {
    every gap in gaps.find(found) { not pair.is_in(gap) or pair.fits(gap) }
  } by {
    gaps.ids_spread(real, 0, pair.position)
  }
}

pub spec fn has_put(before: [Slot], after: [Slot], used: [Pair], fields: [Text]) -> Bool {
  after.size == before.size
    and (every pair in used {
      pair.position < before.size
        and gaps.is_inferred_from(before[pair.position], after[pair.position], fields)
        and after[pair.position].id() == pair.id
    })
    and every at, slot in before {
      identical(after[at], slot) or any pair in used { pair.position == at }
    }
}

spec fn go_by_position(pairs: [Pair]) -> Bool {
  every later, pair in pairs {
    every earlier in 0..later { pairs[earlier].position < pair.position }
  }
}

// From the pair to each end of its gap, and to each later pair there, the ids rise at least as much
// as the positions do.
spec fn leaves_room(gap: Gap, pair: Pair, used: [Pair]) -> Bool {
  gaps.covers(gap, pair.position)
    and pair.id - (gap.previous_id else 0) >= pair.position - (gap.position - 1)
    and (if gap.next_id is some(next) {
      next - pair.id >= gap.position + gap.count - pair.position
    } else {
      true
    })
    and every other in used {
      if gaps.covers(gap, other.position) and other.position > pair.position {
        other.id - pair.id >= other.position - pair.position
      }
    }
}

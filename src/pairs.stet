// The ids that the user gives to lost records, and which of them can be used.
import json { Json }
import ./gaps { Gap }
import ./listing { Id, Listing }

pub data Pair { position: Size, id: Id }
pub Pair is Json

// Whether the text is like `2=5,40=77`, with no id 0 and no position twice. The numbers are
// compared as digits, since one that's too large for an Int is no reason to refuse a run.
pub fn is_list(text: Str) -> Bool {
  var positions = Set<Text>()
  for typed in text.split(',') {
    (position, some(id)) = typed.cut('=') else return false
    digits = significant_digits(position) else return false
    if positions.has(digits) or significant_digits(id) is none | some("") { return false }
    positions.add(digits)
  }

  true
}

// A whole number without the zeros at its start, so 0 is empty. Returns none for any other text.
fn significant_digits(number: Str) -> Str? {
  if number.is_empty() or not number.bytes.all(byte => byte.is_digit()) { return none }
  number[number.skip(0, "0")..]
}

// Reads one pair of such a list, and returns none if a number is too large.
pub fn parse(typed: Str) -> Pair? {
  (position, id) = typed.cut('=')
  Pair {
    position: try Size.of(try position.parse_digits(10)),
    id: try Id.of(try id?.parse_digits(10)),
  }
}

// Why a pair can't be used.
pub table Problem | message: LogLine {
  too_large       | "its position or its id is too large"
  past_the_end    | "the list has no such position"
  has_id          | "that record has an id without it"
  no_room         | "that id doesn't fit between the record's neighbors"
  contradicted    | "it contradicts another pair"
}

// `used` goes by rising position, and `unused` has the other pairs' positions.
pub data Outcome { used: List<Pair> = [], unused: Map<Size, Problem> = Map() }

// Gives lost records the ids that are `given` for their positions, as if those were inferred. Each
// pair is judged by the listing as it was before any of them, so their order doesn't matter.
pub fn apply(edit found: Listing, given: Map<Size, Id>, fields: [Text]) -> Outcome {
  pairs = given.keys().sorted().map(position => Pair { position, id: given[position] })
  lost = gaps.find(found)

  var outcome = Outcome {}
  for pair in pairs {
    if problem_with(pair, pairs, lost, found.slots.size) is some(problem) {
      outcome.unused[pair.position] = problem
    } else {
      gaps.give_id(edit found, pair.position, pair.id, fields)
      outcome.used.push(pair)
    }
  }

  outcome
}

fn problem_with(pair: Pair, pairs: [Pair], lost: [Gap], listed: Size) -> Problem? {
  if pair.position >= listed { return :past_the_end }
  gap = lost.first_where(each => pair.is_in(each)) else return :has_id
  if not pair.fits(gap) { return :no_room }
  if pairs.any(other => other.fits(gap) and not pair.agrees_with(other)) { return :contradicted }
  none
}

fn Pair.is_in(self, gap: Gap) -> Bool { gap.position <= @position < gap.position + gap.count }

// Whether the record is in this gap, and its id leaves one for each of the gap's other records.
fn Pair.fits(self, gap: Gap) -> Bool {
  if not @is_in(gap) { return false }
  index = @position - gap.position
  @id - index > (gap.previous_id else 0)
    and not (gap.next_id is some(next) and @id > next - (gap.count - index))
}

// Whether the ids rise by enough to leave one for each record between the two.
fn Pair.agrees_with(self, other: Pair) -> Bool {
  if @position <= other.position {
    other.id - @id >= other.position - @position
  } else {
    @id - other.id >= @position - other.position
  }
}

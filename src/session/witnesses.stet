// The records that have given one field, or their ids. Asking one of them again shows whether the
// server can still give that. They take turns, since any of them may have gone bad.
//
// An outage of a field may spare the records that have nothing in it. So those count only until one
// comes that has.
import ../api { Direction }
import ../listing { Id }

// This prime spreads the turns over the list, since neighbors tend to fail together.
const stride = 7919

// `direction` is the one from which the record was read.
pub data Witness { id: Id, position: Size, direction: Direction }

// The first `used` records have had a turn.
pub type Witnesses {
  pub readonly has_content: Bool,
  records: List<Witness>,
  used: Size = 0,
  repeats: Size = 0,

  // The controls that have been answered, and so may be in a cache, by position and direction.
  answered: Set<(Size, Direction)> = Set(),
}
  claim not @records.is_empty() and @used <= @records.size

pub fn Witnesses.new(first: Witness, has_content: Bool) -> Witnesses {
  Witnesses { has_content, records: [first] }
}

pub fn Witnesses.add(edit self, witness: Witness, has_content: Bool) {
  claim @has_content == (old @has_content or has_content)

  if has_content == @has_content {
    @records.push(witness)
  } else if has_content {
    (@has_content, @records, @used) = (true, [witness], 0)
  }
}

// Whether the record at this position is the only one.
pub fn Witnesses.is_only(self, position: Int) -> Bool {
  @records.all(witness => witness.position == position)
}

pub fn Witnesses.has_several(self) -> Bool { not @is_only(@records[0].position) }

pub fn Witnesses.note_answer(edit self, position: Size, direction: Direction) {
  @answered.add((position, direction))
}

fn Witnesses.was_answered(self, position: Size, direction: Direction) -> Bool {
  @answered.has((position, direction))
}

// Returns the one whose turn it is, and whether it's new. The new ones all come first.
pub fn Witnesses.next(edit self) -> (Witness, Bool) {
  // No cache can have the reply to a new witness's control.
  claim if result.1 { not @was_answered(result.0.position, result.0.direction) }

  while @used < @records.size {
    @records.swap(@used, @used + @used * stride % (@records.size - @used))
    witness = @records[@used]
    @used += 1
    if not @was_answered(witness.position, witness.direction) { return (witness, true) }
  }

  @repeats += 1
  (@records[@repeats % @records.size], false)
}

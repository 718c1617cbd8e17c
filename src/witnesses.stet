// The records that have given one field, or their ids. Asking one of them again shows whether the
// server can still give that. They take turns, since any of them may have gone bad.
import ./api { Direction }
import ./listing { Id }

// This prime spreads the turns over the list, since neighbors tend to fail together.
const stride = 7919

// `direction` is the one from which the record was read.
pub data Witness { id: Id, position: Size, direction: Direction }

// The first `used` records have had a turn.
pub type Witnesses { records: List<Witness>, used: Size = 0, repeats: Size = 0 }
  claim not @records.is_empty() and @used <= @records.size

pub fn Witnesses.new(first: Witness) -> Witnesses { Witnesses { records: [first] } }

pub fn Witnesses.add(edit self, witness: Witness) { @records.push(witness) }

// Whether the record at this position is the only one.
pub fn Witnesses.is_only(self, position: Size) -> Bool {
  @records.all(witness => witness.position == position)
}

pub fn Witnesses.has_several(self) -> Bool { not @is_only(@records[0].position) }

// Returns the one whose turn it is, and whether that's its first.
pub fn Witnesses.next(edit self) -> (Witness, Bool) {
  if @used < @records.size {
    @records.swap(@used, @used + @used * stride % (@records.size - @used))
    @used += 1
    return (@records[@used - 1], true)
  }

  @repeats += 1
  (@records[@repeats % @records.size], false)
}

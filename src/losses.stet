// The list of what neither server could give.
import json { Json }
import ./gaps { Gap }
import ./listing { Fault, Id, Listing }
import ./merge { Entry }

pub data LostField { id: Id, field: Text, fault: Fault }
pub LostField is Json

// `mirror_candidates` are the mirror's issues that would fit the gap, for a person to look into.
pub data LostRecords { gap: Gap, mirror_candidates: List<Id> }
pub LostRecords is Json

pub fn lost_fields(entries: [Entry]) -> List<LostField> {
  // **An exact list.** It has each field that's marked lost, and no other.
  claim every entry in entries {
    every name, field in entry.fields {
      if entry.id is some(id) and field is :lost(_) {
        any loss in result { loss.id == id and loss.field == name }
      }
    }
  }

  claim every loss in result {
    any entry in entries { is_lost_from(entry, loss) }
  }

  entries.flat_map(entry => fields_lost_from(entry))
}

spec fn is_lost_from(entry: Entry, loss: LostField) -> Bool {
  entry.id == loss.id
    and entry.fields.get(loss.field) is some(:lost(hole))
    and hole.fault == loss.fault
}

fn fields_lost_from(entry: Entry) -> List<LostField> {
  var lost = List<LostField>()
  id = entry.id else return lost
  for name, field in entry.fields {
    if field is :lost(hole) { lost.push(LostField { id, field: name, fault: hole.fault }) }
  }

  lost
}

pub fn lost_records(original: Listing, mirror: Listing) -> List<LostRecords> {
  mirror_ids = mirror.slots.filter_map(slot => slot.id())
  gaps.find(original).map(gap => {
    later_ids = mirror_ids[mirror_ids.partition_point(id => id <= (gap.previous_id else 0))..]
    LostRecords {
      gap,
      mirror_candidates: later_ids[..later_ids.partition_point(id => gap.may_hold(id))],
    }
  })
}

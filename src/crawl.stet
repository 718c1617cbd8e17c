// Reads everything that a server can still give, by working around its damaged records.
import ./api { Query }
import ./listing { Listing }
import ./session { Session, Timing }

pub type PageSize = Size where it >= 1

pub data Plan { fields: List<Text>, page_size: PageSize, timing: Timing }

pub fn crawl(plan: Plan) -> Listing {
  var server = Session.open(plan.fields, plan.timing)
  sweep(edit server, plan)
}

// Reads the list from start to end. Pages shrink until one record fails by itself, and grow again
// once they're past it. That record's slot is left unidentified.
fn sweep(edit server: Session, plan: Plan) -> Listing {
  var found = Listing.new(), page_size: Size = plan.page_size, end_of_failed_page = 0
  while found.slots.size < server.total {
    offset = found.slots.size
    limit = min(page_size, server.total - offset)
    match take server.fetch(Query { offset, limit, fields: plan.fields }) {
      :issues(issues) => {
        for issue in take issues { found.push(issue) }
        if found.slots.size >= end_of_failed_page { page_size = min(page_size * 2, plan.page_size) }
      }
      :failed(fault) => {
        end_of_failed_page = offset + limit
        if limit == 1 { found.push_unidentified(fault) } else { page_size = limit / 2 }
      }
    }
  }

  found
}

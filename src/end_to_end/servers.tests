// A fake tracker and a fake mirror, which the real main calls over HTTP.
import json
import server/scenarios { FakeResponse, PeerRequest, Peers }
import ../api { Direction, Page, Query }
import ../fake_tracker { Tracker }
import ../troubles { BadReply }

// Every peer but "tracker" is the mirror.
pub shared data Servers {
  tracker: Tracker = Tracker { records: [] },
  mirror: Tracker = Tracker { records: [] },
}

pub fn Servers.requests(self) -> Int { @tracker.asked.size + @mirror.asked.size }

pub Servers is Peers {
  fn respond(edit self, request: PeerRequest) -> FakeResponse {
    expect request.route == ["GET", "issues"] and request.header("cache-control") == "no-cache"
    expect request.query.keys() == ["offset", "limit", "order", "fields"]

    query = query_of(request) else panic("a malformed query")
    edit server = if request.peer == "tracker" { @tracker } else { @mirror }
    match server.answer(query, request.at) {
      :page(page) => response_with(page)
      :bad(reply) => bad_response(reply)
    }
  }
}

fn query_of(request: PeerRequest) -> Query? {
  names = (try request.query.get("fields")).split(',').map(name => Text(name))
  if names[0] != "id" { return none }

  Query {
    offset: try request.query.get("offset")?.to_int(),
    limit: try request.query.get("limit")?.to_int(),
    direction: try Direction.from_name(try request.query.get("order")),
    fields: names[1..],
  }
}

fn response_with(page: Page) -> FakeResponse {
  issues = page.issues.map(issue => {
    var members = json.object().put("id", issue.id)
    for name, value in issue.values { members = members.json(name, value) }
    members.finish()
  })

  FakeResponse { body: json.object().put("total", page.total).raw_list("issues", issues).finish() }
}

fn bad_response(reply: BadReply) -> FakeResponse {
  match reply {
    :status(status) => FakeResponse { status }
    :retry_after(status, time) => FakeResponse {
      status,
      headers: [("retry-after", "{time.seconds()}")],
    }
    :cut_short(status, time) => FakeResponse {
      status,
      headers: [("retry-after", "{time.seconds()}"), ("content-length", "99")],
    }
    :count_of_zero => FakeResponse { body: `{"total": 0, "issues": []}` }
    :hang(time) => FakeResponse { delay_ms: time.ms() }
    :no_route => panic("a server that was reached can't be out of reach")
  }
}

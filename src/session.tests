import web { Http }
import ./api { HttpServer }
import ./fake_tracker { FakeServer, Tracker, record }
import ./troubles { hiccups, outage, rate_limit }

with Server = FakeServer { tracker: Tracker { records: [record(1), record(2, ["body"])] } }

fn open() -> Session { Session.open(["body"], Timing { pause: 1s, patience: 30m }) }

fn body_at(offset: Size) -> Query { Query { offset, limit: 1, fields: ["body"] } }

test "a failure that repeats is reported, and a hiccup isn't" {
  Server.tracker.troubles = [hiccups([true, false, true])]
  var session = open()
  expect session.total() == 2
  expect session.fetch(body_at(0)) is :issues([_])
  expect session.fetch(body_at(1)) is :failed("HTTP 500")
}

test "the request that meets an outage is sent again after it" {
  Server.tracker.troubles = [outage(3, 20m, each(:all, :naming("body")))]
  Server.tracker.records[1].damaged = []
  var session = open()
  expect session.fetch(body_at(0)) is :issues([_])
  expect session.fetch(body_at(1)) is :issues([_])
  expect session.fetch(body_at(0)) is :issues([_])
}

test "the only record that has given a field isn't waited for to check its own failure" {
  var session = open()
  expect session.fetch(body_at(0)) is :issues([_])
  Server.tracker.records[0].damaged = ["body"]
  expect session.fetch(body_at(0)) is :failed("HTTP 500")
}

test "an outage that outlasts the patience stops the session" {
  Server.tracker.troubles = [outage(2, 31m)]
  var session = open()
  expect session.fetch(body_at(0)) fails :down("HTTP 503")
}

test "a rate limit is waited out for as long as the server asks" {
  Server.tracker.troubles = [rate_limit(5m, :retry_after(429, 5m))]
  var session = open()
  expect session.fetch(body_at(0)) is :issues([_])
  expect Server.tracker.asked.size == 3
}

test "a server that asks for too long a wait isn't asked again" {
  Server.tracker.troubles = [rate_limit(1h, :retry_after(503, 1h))]
  var session = open()
  expect session.fetch(body_at(0)) fails :down("HTTP 503, with a wait of 3600s")
  expect Server.tracker.asked.size == 2
}

test "a server that refuses the first request isn't waited for" {
  Server.get.answer_next(:ok(:failed(Failure { cause: :refused, fault: "HTTP 404" })))
  expect open() fails :refused("HTTP 404")
}

test "a first request that can never be sent isn't repeated" {
  with Http = web.FakeHttp { replies: [:not_sent(:tls_mismatch)] } {
    with Server = HttpServer("https://old.example/api", 1s) { expect open() fails :refused(_) }
  }
}

test "a change in the total stops the session" {
  var session = open()
  Server.tracker.records.push(record(3))
  expect session.fetch(body_at(0)) fails :changed
}

test "a failure to connect is waited out, even one that isn't likely to pass" {
  page = web.reply(200, `{"total": 1, "issues": [{"id": 1}]}`)
  empty = web.reply(200, `{"total": 1, "issues": []}`)
  unsent = web.SendResult.not_sent(:tls_mismatch)
  with Http = web.FakeHttp { replies: [empty, page, unsent, unsent, page] } {
    with Server = HttpServer("https://old.example/api", 1s) {
      var session = open()
      expect session.fetch(body_at(0)) is :issues([_])
      expect session.fetch(body_at(0)) is :issues([_])
    }
  }
}

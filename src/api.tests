fn two_titles() -> Query {
  Query { offset: 4, limit: 2, direction: :desc, fields: ["title"] }
}

fn reply_to(sent: web.SendResult) -> Reply { reply_from(sent, two_titles(), Clock.now()) }

fn failure_of(sent: web.SendResult) -> Failure? {
  if reply_to(sent) is :failed(failure) { failure } else { none }
}

test "a query is sent below the server's address" {
  var http = web.FakeHttp {}
  with Http = edit http {
    with Server = HttpServer("https://old.example/api", 1s) { _ = Server.get(two_titles()) }
  }

  expect http.sent[0].url
    == "https://old.example/api/issues?offset=4&limit=2&order=desc&fields=id%2Ctitle"
}

test "the fields that were asked for are kept exactly, and no others" {
  body = `{"total": 9, "issues": [{"id": 7, "title": 1.50e400, "body": null}, {"id": 5}]}`
  :page(page) = reply_to(web.reply(200, body)) else panic("expected a page")
  expect page.total == 9
  expect page.issues.map(issue => "{issue.id} {json.encode(issue.values)}")
    == [`7 {"title":1.50e400}`, `5 {}`]
}

test "a 200 that isn't the page asked for counts as a crash" {
  body = each(
    "<h1>Fatal error</h1>",
    `{"total": 9, "issues": [{"id": 7, "tit`,
    `{"total": 9, "issues": []}`,
    `{"total": 9, "issues": [{"id": 7}, {"id": 6}, {"id": 5}]}`,
    `{"total": 5, "issues": [{"id": 7}, {"id": 6}]}`,
    `{"total": 9, "issues": [{"id": null}]}`,
    `{"total": 9, "issues": [{"id": 0}]}`,
    `{"total": 9, "issues": [{"id": 99999999999999999999}]}`,
    `{"total": -1, "issues": []}`,
    `{"total": 0, "issues": []}`,
  )
  expect failure_of(web.reply(200, body))
    == Failure { cause: :crashed, fault: "not a page of issues" }
}

test "a failure keeps its cause, and the wait that the server asks for" {
  expect failure_of(web.reply(429, headers: [("retry-after", "7")]))
    == Failure { cause: :busy, fault: "HTTP 429", retry_after: 7s }
  expect failure_of(web.reply(404)) == Failure { cause: :refused, fault: "HTTP 404" }
  expect failure_of(web.reply(500)) == Failure { cause: :crashed, fault: "HTTP 500" }
  expect failure_of(web.reply(503)) == Failure { cause: :unavailable, fault: "HTTP 503" }
  expect failure_of(:timed_out)?.cause == :crashed
  expect failure_of(:not_sent(:timed_out))?.cause == :unsent
  expect failure_of(:not_sent(:tls_mismatch))
    is some(Failure { cause: :unsent, is_lasting: true, .. })
}

// Remembers what a server says of single records. The crawl puts each page of several records in
// its listing. But it may ask for one record just to see whether the server works, or get another
// than it wanted, and that record may go bad before it's read.
import ./answers { Answers, FieldAnswer, answer_in }
import ./api { Query, Server }
import ./listing { Id }

pub type Recorder { pub readonly answers: Answers = Answers.new() }

pub fn Recorder.new() -> Recorder { Recorder {} }

pub fn Recorder.into_answers(take self) -> Answers { take @answers }

pub Recorder is Server {
  fn get(edit self, query: Query) -> Server.get {
    claim last Server.get(query) returned passed and identical(passed, result)
    claim if query.limit == 1
        and result is :ok(:page(page))
        and page.issues.first() is some(issue) {
      every name in query.fields { @answers.has(issue.id, name) }
    }

    // An answer stays, and a new one is what this reply said.
    claim every id: Id {
      every name: Text {
        identical(@answers.get(id, name), (old @answers).get(id, name))
          or (not (old @answers).has(id, name)
            and was_sent(query, result, id, name, @answers.get(id, name)))
      }
    }

    reply = Server.get(query)
    if query.limit == 1 and reply is :ok(:page(page)) and page.issues.first() is some(issue) {
      for name in query.fields { @answers.add(issue.id, name, answer_in(issue, name)) }
    }

    reply
  }
}

spec fn was_sent(
  query: Query,
  reply: Server.get,
  id: Id,
  name: Text,
  answer: read FieldAnswer?,
) -> Bool {
  query.fields.has(name)
    and reply is :ok(:page(page))
    and page.issues.first() is some(issue)
    and issue.id == id
    and identical(answer, some(answer_in(issue, name)))
}

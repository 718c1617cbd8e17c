// Remembers what a server says of single records. The crawl puts each page of several records in
// its listing. But it may ask for one record just to see whether the server works, or get another
// than it wanted, and that record may go bad before it's read.
import ./answers { Answers, answer_in }
import ./api { Query, Server }

pub type Recorder { pub readonly answers: Answers = Answers.new() }

pub fn Recorder.new() -> Recorder { Recorder {} }

pub Recorder is Server {
  fn get(edit self, query: Query) -> Server.get {
    reply = Server.get(query)
    if query.limit == 1 and reply is :ok(:page(page)) and page.issues.first() is some(issue) {
      for name in query.fields { @answers.add(issue.id, name, answer_in(issue, name)) }
    }

    reply
  }
}

// Compares an inquiry with a note on paper, while two directors book, close and reopen it.
import calls
import server/scenarios { TestClient }
import ../share/terms { Terms }
import ./helpers {
  agreed_inquiry, barn, cautions_on, confirming, filing_seen, invited, log_yes, propose_terms,
  rename_self,
}
import ./history
import ./inquiry { Name, Note }
import ./main { play }
import ./filing

type Director = dana | dee
type Filed = open | booked | closed

// `ending` is how a caution about a reopening with that note ends.
table Remark | note: Note           | ending: Str {
  nothing    | ""                   | "."
  spaces     | " \n"                | "."
  called_off | "It's off."          | ": “It's off.”"
  two_lines  | "Leo rang.\nIt's on" | ": “Leo rang.\nIt's on”"
}

// Each of the first two undoes a booking or a closing, if there is one.
type Step =
  | book_or_reopen(Director, Remark)
  | close_or_reopen(Director, Remark)
  | leave_note(Director)
  | change_name(Director)
  | revise_and_agree

type Steps = List<Step> where it.size <= 10

// Every run then has a reopening of each kind, for the steps to build on.
const opening: List<Step> = [
  :close_or_reopen(:dee, :nothing),
  :close_or_reopen(:dee, :nothing),
  :book_or_reopen(:dee, :nothing),
  :book_or_reopen(:dee, :called_off),
]

data Paper {
  names: List<Name> = ["Dana", "Dee"],
  filed: Filed = :open,
  version: Int = 1,
  reopening: Text? = none,
}

// Another couple has the same venue on the same day, so there's always a caution to go before.
const clash: Text = "Alder Barn is also booked on that day, for Mia & Leo."

fn Paper.cautions(self) -> List<Text> {
  if @filed is :closed { return [] }
  if @reopening is some(line) { [line, clash] } else { [clash] }
}

test "an open inquiry's first caution is its booking's latest reopening" (steps: Steps)
    with scenarios {
  set_time_limit(5m)
  play(() => {
    (ann, directors) = (invited("Ann"), dana_and_dee())
    (id, other) = (agreed_inquiry(ann), agreed_inquiry(ann))
    directors[0].send(confirming(directors[0], other))
    var paper = Paper {}
    for step in opening + steps {
      take_step(ann, directors, id, step, edit paper)
      expect cautions_on(directors[0], id) == paper.cautions()
    }
  })
}

test "nothing is booked, closed or reopened from a screen that missed the last of those" (
  steps: Steps,
) with scenarios {
  set_time_limit(5m)
  play(() => {
    (ann, directors) = (invited("Ann"), dana_and_dee())
    (id, dana) = (agreed_inquiry(ann), directors[0])

    // Before each step, Dana begins all that her screen offers, and finishes none of it.
    var paper = Paper {}, begun = List<calls.ExportCall<()>>()
    for step in opening + steps {
      was = copy paper.filed
      for next in Filed.all {
        if (was is :open) != (next is :open) {
          begun.push(filing_call(dana, id, was, next, :nothing))
        }
      }

      take_step(ann, directors, id, step, edit paper)
      if paper.filed == was { continue }
      lines = dana.send(Server.history.list(id))
      for call in begun { expect dana.send(call) fails _ }
      expect dana.send(Server.history.list(id)) == lines
    }
  })
}

fn dana_and_dee() -> List<TestClient> { [invited("Dana", :director), invited("Dee", :director)] }

fn take_step(ann: TestClient, directors: [TestClient], id: Str, step: Step, edit paper: Paper) {
  match step {
    :book_or_reopen(who, remark) | :close_or_reopen(who, remark) => {
      next: Filed = if paper.filed is not :open {
        :open
      } else if step is :book_or_reopen(_, _) {
        :booked
      } else {
        :closed
      }

      director = directors[Int(who)]
      director.send(filing_call(director, id, paper.filed, next, remark))
      paper.file(next, who, remark)
    }
    :leave_note(who) => directors[Int(who)].send(Server.history.add_note(id, "Mia rang."))
    :change_name(who) => {
      paper.names[Int(who)] = Name.of("{paper.names[Int(who)]} Jr") else never
      rename_self(directors[Int(who)], paper.names[Int(who)])
    }
    :revise_and_agree => if paper.filed is :open {
      paper.version += 1
      propose_terms(ann, id, Terms { ..barn(), guests: 120 + paper.version })
      for name in ["Mia", "Leo", "Hugo"] { log_yes(ann, id, name, paper.version) }
    }
  }
}

// The call that their screen would make, if it were drawn now.
fn filing_call(
  director: TestClient,
  id: Str,
  filed: Filed,
  next: Filed,
  remark: Remark,
) -> calls.ExportCall<()> {
  match (filed, next) {
    (_, :booked) => confirming(director, id)
    (_, :closed) => Server.filing.close(filing_seen(director, id), remark.note)
    (:booked, :open) => Server.filing.unbook(filing_seen(director, id), remark.note)
    (_, :open) => Server.filing.reopen(filing_seen(director, id), remark.note)
  }
}

fn Paper.file(edit self, next: Filed, who: Director, remark: Remark) {
  if next is :booked { @reopening = none }
  if @filed is :booked {
    @reopening = "{@names[Int(who)]} reopened this booking{remark.ending}"
  }

  @filed = next
}

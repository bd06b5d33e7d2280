// Compares everyone's desk with a list on paper, while colleagues come and go.
import server/scenarios { TestClient, wait }
import ../share/terms { Terms }
import ./book
import ./desk
import ./helpers {
  barn, close_inquiry, confirming, day, hand_over_to, id_of, invited, log_yes, propose_terms,
  reopen_booking, reopen_inquiry, signed_in,
}
import ./main { play }
import ./roles { Role }
import ./details
import ./people

// The admin is the first director, who stays one and does the filing.
type Colleague = ann | eve | admin

// In the order of a desk. The first has passed once the test has waited.
table Wedding | date: Str? {
  tomorrow    | "2027-03-02"
  autumn      | "2027-09-18"
  undated     | none
}

type Yeses = Int where 0 <= it <= 2
type Place = Int where 0 <= it <= 3

type Step =
  | start(Colleague, Wedding, Yeses)
  | set_disabled(Colleague, Bool)
  | set_role(Colleague, Role)
  | hand_over(Place, Colleague)
  | close_or_reopen(Place)
  | book_or_unbook(Place)
  | wait_three_days

type Steps = List<Step> where it.size <= 8

type Filed = open | booked | closed
data Row { id: Text, planner: Colleague, wedding: Wedding, yeses: Yeses, filed: Filed = :open }

data Paper {
  present: Map<Colleague, TestClient>,  // Those who can sign in.
  roles: Map<Colleague, Role>,
  rows: List<Row> = [],  // oldest first
  has_waited: Bool = false,
}

fn Paper.is_ahead(self, wedding: Wedding) -> Bool {
  wedding is :autumn or (wedding is :tomorrow and not @has_waited)
}

fn Paper.is_ready(self, row: Row) -> Bool {
  row.filed is :open and @is_ahead(row.wedding) and row.yeses == 2
}

test "every open inquiry is on the desk of someone who can sign in" (steps: Steps) with scenarios {
  set_time_limit(5m)
  play(() => {
    var paper = Paper { present: Map(), roles: Map() }
    for who in Colleague.all {
      role = if who is :ann { Role.planner } else { Role.director }
      paper.present[who] = if who is :admin { signed_in("admin") } else { invited(who.name, role) }

      paper.roles[who] = role
    }

    // Most runs then have something left behind, and a tie between two planners' dates.
    opening: List<Step> = [
      :start(:ann, :autumn, 1),
      :start(:admin, :autumn, 0),
      :start(:eve, :tomorrow, 2),
      :start(:ann, :autumn, 0),
    ]
    for step in opening { take_step(step, edit paper) }
    for step in [Step.set_disabled(:ann, true)] + steps {
      take_step(step, edit paper)
      check_desks(paper)
    }
  })
}

fn check_desks(paper: Paper) {
  var on_a_desk = Set<Text>()
  for who, client in paper.present {
    (to_ask, to_confirm) =
      (client.send(Server.desk.to_ask()), client.send(Server.desk.to_confirm()))
    for shown in to_ask + to_confirm { on_a_desk.add(shown.id) }

    is_director = paper.roles.get(who) == Role.director
    theirs = paper.rows.filter(row => {
      is_theirs = row.planner == who or (is_director and not paper.present.has(row.planner))
      is_theirs and row.filed is :open and not paper.is_ready(row)
    })

    expect to_ask.map(it => it.id) == theirs.sorted_by(row => Int(row.wedding)).map(it => it.id)
    expect client.send(Server.desk.counts()).to_ask_now
      == theirs.filter(row => paper.is_ahead(row.wedding)).sum(row => 2 - row.yeses)
  }

  admin = paper.present.get(:admin) else never
  for row in paper.rows {
    expect on_a_desk.has(row.id) == (row.filed is :open)
    expect admin.send(Server.details.get(row.id)).needs_handing_over
      == (row.filed is :open and not paper.present.has(row.planner))
  }
}

fn take_step(step: Step, edit paper: Paper) {
  admin = copy paper.present.get(:admin) else never
  match step {
    :start(who, wedding, yeses) => {
      planner = paper.present.get(who) else return
      id = planner.send(Server.book.start("Mia", "Leo"))
      if wedding.date is some(date) and paper.is_ahead(wedding) {
        propose_terms(planner, id, Terms { ..barn(), date: day(date) })
        for name in ["Mia", "Leo"][..yeses] { log_yes(planner, id, name, 1) }
        paper.rows.push(Row { id, planner: who, wedding, yeses })
      } else {
        paper.rows.push(Row { id, planner: who, wedding: :undated, yeses: 0 })
      }
    }
    :set_disabled(who, is_disabled) => if who is not :admin {
      _ = admin.send(Server.people.set_disabled(id_of(admin, who.name), is_disabled))
      if is_disabled {
        _ = paper.present.swap_remove(who)
      } else {
        paper.present[who] = signed_in(who.name)
      }
    }
    :set_role(who, role) => if who is not :admin {
      _ = admin.send(Server.people.set_role(id_of(admin, who.name), role))
      paper.roles[who] = role
    }
    :hand_over(place, who) => if paper.present.has(who) and paper.rows[place].planner != who {
      hand_over_to(admin, paper.rows[place].id, id_of(admin, who.name))
      paper.rows[place].planner = who
    }
    :close_or_reopen(place) => {
      edit row = paper.rows[place]
      if row.filed is :open {
        close_inquiry(admin, row.id)
        row.filed = :closed
      } else if row.filed is :closed {
        reopen_inquiry(admin, row.id)
        row.filed = :open
      }
    }
    :book_or_unbook(place) => {
      is_ready = paper.is_ready(paper.rows[place])
      edit row = paper.rows[place]
      if is_ready {
        admin.send(confirming(admin, row.id))
        row.filed = :booked
      } else if row.filed is :booked {
        reopen_booking(admin, row.id)
        row.filed = :open
      }
    }
    :wait_three_days => {
      wait(72h)
      paper.has_waited = true
    }
  }
}

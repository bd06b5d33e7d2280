// One inquiry, as its screen shows it.
import calls
import error
import server/backend { Now, Request, User }
import server/saved_state
import ../share/terms { Terms, Topic }
import ./access { Action }
import ./account
import ./agreement { terms_of }
import ./bookings { Review, review_of }
import ./filing { Filing, filing_of, Handover, handover_of }
import ./inquiry { Inquiry, Title }
import ./readiness { Stage }
import ./standing { are_true_of, people_of, Person }
import ./state { database, State }

// `changed` is what's different from the version before, so it's empty for the first.
pub data Proposal { key number: Int, terms: Terms, changed: List<Topic>, note: Text, at: Moment }

pub data Details {
  id: Text,
  title: Title,
  planner: Text,
  needs_handing_over: Bool,  // It's open, and its planner is disabled.
  stage: Stage,
  awaits_only_replies: Bool,
  is_past: Bool,              // The stage only says this of an open inquiry.
  proposals: List<Proposal>,  // oldest first
  people: List<Person>,
  review: Review,
  filing: Filing,
  handover: Handover,
  allowed: List<Action>,
}

export query get(request: Request, user: User, now: Now, id: Text) -> Details {
  // So what's proved of `look_up` is true of the reply, and of a refusal.
  claim if succeeds { look_up(user: user, id: id) returned result }
  claim if fails calls.CallError(refusal) { look_up(user: user, id: id) failed refusal }

  // Its only other failure is that the store couldn't be read, as when it's too busy.
  claim if fails error.Error(_) { saved_state.Database.read failed _ }

  disabled_ids = account.disabled_ids()
  database.read(request, db => look_up(db, disabled_ids, user, now, id))
}

pub fn look_up(db: State, disabled_ids: [Text], user: User, now: Moment, id: Str) -> Details {
  claim succeeds == (db.inquiries.row(id) is not none)
  claim if succeeds {
    db.inquiries.row(id) is some(saved) and are_true_of(result.people, saved)
  }

  details_of(db, disabled_ids, user, now, id, access.inquiry(db, user, id))
}

pub fn details_of(
  db: State,
  disabled_ids: [Text],
  user: User,
  now: Moment,
  id: Str,
  saved: Inquiry,
) -> Details {
  claim if db.inquiries.row(id) is not none { succeeds }
  claim if succeeds { are_true_of(result.people, saved) }

  // A planner logs a yes by a version's number, while looking at its terms.
  claim if succeeds {
    result.proposals.size == saved.versions.size and every index in 0..saved.versions.size {
      result.proposals[index].number == index + 1
        and result.proposals[index].terms == saved.versions[index].terms
    }
  }

  stage = readiness.stage(saved, now)
  Details {
    id,
    title: saved.title,
    planner: account.name_of(db, saved.planner_id),
    needs_handing_over: saved.status is :open and disabled_ids.has(saved.planner_id),
    stage,
    awaits_only_replies: stage is :asking and saved.headcount(now).awaits_only_replies(),
    is_past: saved.is_past(now),
    proposals: proposals_of(saved),
    people: people_of(db, user, now, id, saved),
    review: review_of(db, user, id, saved),
    filing: filing_of(db, id, saved),
    handover: handover_of(id, saved),
    allowed: access.allowed(user, saved),
  }
}

fn proposals_of(saved: Inquiry) -> List<Proposal> {
  List.filled_by(saved.versions.size, index => {
    version = saved.versions[index]
    earlier = terms_of(saved.versions, index) else version.terms
    Proposal {
      number: index + 1,
      terms: version.terms,
      changed: version.terms.changes_from(earlier),
      note: version.note,
      at: version.proposed_at,
    }
  })
}

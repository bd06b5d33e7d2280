// Proves that an inquiry's screen tells a colleague nothing about a family's contact details.
// Nothing calls this code.
import calls
import error
import server/backend { Now, User }
import server/private_rows { Private }
import ./details { Details }
import ./inquiry { SavedContact }
import ./roles { Role }
import ./state { State }

type Outcome = replied(Details) | refused(calls.CallError) | failed(error.Error)

fn screen_for(user: User, now: Now, db: State, id: Text) -> Outcome {
  shown = details.get(user, now, db, id) catch failure {
    return match failure {
      calls.CallError(refusal) => :refused(refusal)
      error.Error(fault) => :failed(fault)
    }
  }

  :replied(shown)
}

// Setting, changing or erasing contact details makes no difference to the reply or the refusal,
// unless the user is that inquiry's planner or a director.
pub fn contact_details_change_no_reply(
  edit db: State,
  user: User,
  now: Now,
  asked_id: Text,
  key: (Text, Text),
  other: Private<SavedContact>?,
) -> ProofOnly<Bool> fails nothing {
  claim result

  is_planner = db.inquiries.get(key.0)?.planner_id == user.id
  if is_planner or user.role >= Role.director.rank() { return proof_only(true) }

  before = screen_for(user, now, db, asked_id)
  if other is some(row) { db.contacts.put(key, row) } else { db.contacts.remove(key) }
  after = screen_for(user, now, db, asked_id)
  proof_only(identical(before, after))
}

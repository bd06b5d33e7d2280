// Proves that an inquiry's screen tells a colleague nothing about a family's contact details.
// Nothing calls this code.
import calls
import server/backend { Now, User }
import server/private_rows { Private }
import ./details { Details }
import ./inquiry { SavedContact }
import ./roles { Role }
import ./state { State }

type Outcome = replied(Details) | refused(calls.CallError)

fn screen_for(db: State, disabled_ids: [Text], user: User, now: Now, id: Text) -> Outcome {
  shown = details.look_up(db, disabled_ids, user, now, id) catch refusal {
    return :refused(refusal)
  }

  :replied(shown)
}

// Setting, changing or erasing contact details makes no difference to the reply or the refusal,
// unless the user is that inquiry's planner or a director.
pub fn contact_details_change_no_reply(
  edit db: State,
  disabled_ids: [Text],
  user: User,
  now: Now,
  asked_id: Text,
  key: (Text, Text),
  other: Private<SavedContact>?,
) -> ProofOnly<Bool> fails nothing {
  claim result

  is_planner = db.inquiries.get(key.0)?.planner_id == user.id
  if is_planner or user.role >= Role.director.rank() { return proof_only(true) }

  before = screen_for(db, disabled_ids, user, now, asked_id)
  if other is some(row) { db.contacts.put(key, row) } else { db.contacts.remove(key) }
  after = screen_for(db, disabled_ids, user, now, asked_id)
  proof_only(identical(before, after))
}

// Confirming a booking.
import calls { Seen }
import server/backend { Tx, User }
import ./access
import ./cautions
import ./deciders { Shown }
import ./inquiry { Inquiry }
import ./objections { tells_of_every_no }
import ./readiness
import ./state { is_up_to_date, State }

// All that a director's decision rests on. If any of it changes, they have to look again.
pub data Review {
  id: Text,
  version: Int,
  status_changes: Int,
  people: List<Shown>,
  cautions: List<Text>,
}

pub fn review_of(db: State, user: User, id: Str, saved: Inquiry) -> Review {
  Review {
    id,
    version: saved.versions.size,
    status_changes: db.status_changes(id),
    people: saved.deciders.map(person => Shown(person)),
    cautions: cautions.about(db, user, id, saved),
  }
}

export mutation confirm(user: User, edit db: State, edit tx: Tx, seen: Seen<Review>) {
  // What's booked is the version that the director was looking at.
  claim if succeeds {
    db.inquiries.row(seen.value.id)?.status is some(:booked(booked))
      and booked == seen.value.version
  }

  // And they were looking at a caution for every no to any of its values.
  claim if succeeds {
    (old db).inquiries.row(seen.value.id) is some(was)
      and tells_of_every_no(seen.value.cautions, was)
  }

  // Their screen hadn't missed a booking, a closing or a reopening.
  claim if succeeds {
    is_up_to_date(old db, seen.value.id, seen.value.status_changes)
  }

  Review { id, version, .. } = seen.value
  var saved = access.inquiry_to(db, user, id, :confirm)
  readiness.check_bookable(saved, version, tx.now)
  seen.check_unchanged(review_of(db, user, id, saved))
  saved.status = :booked(version)
  db.save(edit tx, id, saved, :confirmed(version))
}

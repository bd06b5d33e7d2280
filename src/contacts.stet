// Decision makers' phone numbers and email addresses, which only their planner and the directors
// see. The history says that they were updated, and never what they are.
import calls { Edit }
import email { Email }
import server/backend { Tx, User }
import server/private_rows { Private }
import ./access
import ./deciders { position_of }
import ./events { details_updated }
import ./inquiry { Phone, SavedContact }
import ./roles
import ./state { State }

pub data Contact { phone: Phone? = none, email: Email? = none }

// Returns none if `user` may not see it.
pub fn contact_of(db: State, user: User, id: Str, person_id: Str) -> Contact? {
  claim (result is none) == (access.contact(db, user, id, person_id) is none)
  claim if result is some(it) {
    access.contact(db, user, id, person_id) == SavedContact { phone: it.phone, email: it.email }
  }

  saved = try access.contact(db, user, id, person_id)
  Contact { phone: saved.phone, email: saved.email }
}

// A decision maker who has a phone or an email.
pub data Listing { inquiry_id: Text, name: Text, contact: Contact }

// What the book's search looks through: everyone whose details the user may see, with each
// inquiry's people in the order of their cards. A view runs its queries for as long as it's shown,
// so this is empty until the book says that it's needed.
export query list(user: User, db: State, is_needed: Bool) -> List<Listing> {
  claim succeeds

  // So a phone or an email that has been changed or erased, or its person taken off, isn't listed.
  claim if succeeds {
    every listing in result {
      db.inquiries.row(listing.inquiry_id) is some(saved) and any person in saved.deciders {
        person.name == listing.name
          and contact_of(db, user, listing.inquiry_id, person.id) == listing.contact
      }
    }
  }

  // Nobody is left out, whatever their inquiry's stage.
  claim if succeeds and is_needed {
    every id: Text {
      if db.inquiries.row(id) is some(saved) {
        every person in saved.deciders {
          if contact_of(db, user, id, person.id) is some(contact) and contact != Contact {} {
            result.has(Listing { inquiry_id: id, name: person.name, contact })
          }
        }
      }
    }
  }

  // Only a director is sent the details of a colleague's families.
  claim if succeeds and not roles.is_director(user.role) {
    every listing in result { db.inquiries.row(listing.inquiry_id)?.planner_id == user.id }
  }

  if not is_needed { return [] }
  access.all_inquiries(db, user).flat_map(((id, saved)) => {
    saved.deciders.filter_map(person => {
      contact = try contact_of(db, user, id, person.id)
      if contact == Contact {} { return none }
      Listing { inquiry_id: id, name: person.name, contact }
    })
  })
}

export mutation update(
  user: User,
  edit db: State,
  edit tx: Tx,
  id: Text,
  person_id: Text,
  change: Edit<Contact>,
) -> Contact {
  saved = access.inquiry(db, user, id)
  was = contact_of(db, user, id, person_id)
    else fail calls.forbidden("Only its planner or a director can see or change contact details.")
  name = saved.deciders[position_of(saved, person_id)].name
  now = change.over(was)
  if now != was {
    db.contacts.put((id, person_id), Private(id, SavedContact {
      phone: now.phone,
      email: now.email,
    }))

    db.record(edit tx, id, details_updated(name))
  }

  now
}

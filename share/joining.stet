// Whether people can create their own accounts. Every account can read the book, so a director has
// to invite each of them.
pub const anyone_may_join = false

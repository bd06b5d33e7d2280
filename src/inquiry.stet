// An inquiry, as it's saved.

// A form shows the message that follows each `where`.
pub type Name = Text
  where not it.is_blank() and it.char_count() <= 100, "Enter a name of up to 100 characters."

pub type Title = Text
  where not it.is_blank() and it.char_count() <= 250, "Enter a title of up to 250 characters."

pub data Inquiry { title: Title, planner_id: Text }

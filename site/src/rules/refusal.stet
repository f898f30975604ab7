// Why the book won't record something, in a sentence for the person who tried.
pub table Refusal | sentence: Str {
  gone            | "That's no longer in the book. It may have been changed in another tab."
  no_name         | "Enter a name."
  name_taken      | "That name is already in the book. Add something to tell the two apart."
  already_there   | "That's how things already stand on that day."
  leader_outside  | "A leader has to be in the team on the day that they take over."
}

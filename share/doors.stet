// What a technician can find at a door.

pub table Outcome | title: Str {
  entered         | "Entered"
  no_answer       | "No answer"
  refused         | "Refused"
}

// The desk's shifts, in the order that they follow one another.
pub table Shift | label: Str {
  day           | "Day"
  evening       | "Evening"
  overnight     | "Overnight"
}

// An editor is anyone who is on a shift.
pub fn job_title(shift: Shift?) -> Text {
  if shift is some(own) { "{own.label} editor" } else { "Reporter" }
}

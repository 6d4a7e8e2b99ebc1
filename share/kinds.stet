// What sort of thing a term is.
pub table Kind | label: Str {
  place        | "Place"
  person       | "Person"
  group        | "Group"
  event        | "Event"
  other        | "Other"
}

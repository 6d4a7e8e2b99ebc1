// The desk's numbers, which the server enforces and the page explains.

// How many editors from other shifts it takes to ratify a ruling.
pub const quorum = 2

// How long a ruling can stay in force on one editor's word.
pub const max_provisional_days = 7
pub const max_provisional_time = 24h * max_provisional_days

// How many spellings a ruling may list under "Don't write".
pub const max_spellings = 20

// A wording is about to lapse once it has this long left.
pub const warning_time = 2h

// How far back the log of changes goes.
pub const recent_days = 3

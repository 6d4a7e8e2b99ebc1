// The desk's numbers, which the server enforces and the page explains.

// How many editors from other shifts it takes to ratify a ruling.
pub const quorum = 2

// A ruling is provisional until it's ratified or its expiry comes.
pub type Status = provisional | ratified | lapsed

// How long things may take.

pub data Periods {
  pickup: Duration,   // How long a patron has to collect a book.
  search: Duration,   // How long a branch has to find one before another is asked.
  transit: Duration,  // How long a book may be on its way before it's marked missing.
}

// When each period would end, if a change starts it.
pub data Deadlines { pickup: Moment, transit: Moment }

pub fn Periods.starting(self, now: Moment) -> Deadlines {
  Deadlines { pickup: now + @pickup, transit: now + @transit }
}

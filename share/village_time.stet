import time

// Vietnam is seven hours ahead of UTC all year.
pub fn village_date(moment: Moment) -> time.Date { time.date(moment + 7h) }

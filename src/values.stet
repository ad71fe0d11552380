// Small types that several modules use.
import json { Json }
import sql { Row }
import time { Date }
import server/owned

// The reply to a request that adds a row.
pub data Added is Json, Row { id: Int }

// One amount that's sent in. The limit is a million dollars, far above any real one.
pub type Cents = Int where 0 <= it <= 100_000_000
pub type PositiveCents = Cents where it > 0

pub type Percent = Int where 0 <= it <= 100

pub type Label = Text where 1 <= it.char_count() <= 200
pub type Explanation = Text where 1 <= it.char_count() <= 4000

pub type StopKind = pickup | dropoff
pub StopKind is Json
pub StopKind is Row

pub type LineKind =
  | base
  | waiting
  | cancellation
  | handover
  | tip
  | late_tip  // The company's own money, for a carrier who was reported after the tip had gone.
  | adjustment
  | recovery  // The only negative one. A payment writes it, to take back overpaid waiting.
  | minimum   // What a finished trip's stops lacked of its minimum.

pub LineKind is Json
pub LineKind is Row

// A week is named by its Monday, and runs in UTC.
pub type Week = Date where it.weekday() == 1, "has to be a Monday"

// Returns the first moment after the week.
pub fn end_of(week: Week) -> Moment { week.start_of_day() + 24h * 7 }

// Reads a list's `after` and `limit` from the query string.
pub type Paging = owned.Wanted<100>

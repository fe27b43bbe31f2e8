// The kinds of value that several routes read from a request.
import server/owned

// A list's `after` and `limit`, from the query string.
pub type Paging = owned.Wanted<200>

pub type Name = Text
  where not it.is_blank() and it.char_count() <= 200, "has to be 1 to 200 characters"

// An amount that's charged or paid. The limit keeps any lease's totals far from overflowing.
pub type Cents = Int where 1 <= it <= 1_000_000_000

pub type Memo = Text where it.char_count() <= 1000, "has to be at most 1000 characters"

pub type Reason = Text
  where not it.is_blank() and it.char_count() <= 1000, "has to be 1 to 1000 characters"

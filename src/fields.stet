// The values that requests and replies share. Their ranges are checked as a request is read.
import error
import json { Json }
import sql { Row }
import time { Date }
import server/db { Tx }
import server/owned
import server/row

pub type Name = Text
  where 1 <= it.char_count() <= 100 and not it.is_blank(), "must have 1 to 100 characters"

pub type Description = Text
  where 1 <= it.char_count() <= 1000 and not it.is_blank(), "must have 1 to 1,000 characters"

// There's one way to spell a code, so that a plan and a repair line can't differ only in case.
pub type PartCode = Text
  where 1 <= it.size <= 40 and it.bytes.all(b => is_code_byte(b)),
    "must have 1 to 40 lower-case letters, digits, hyphens or underscores"

fn is_code_byte(byte: u8) -> Bool { byte is 'a'..='z' | '0'..='9' | '-' | '_' }

pub type Miles = Int where 0 <= it <= 9_999_999

pub type Day = Date where 1900 <= it.year <= 2999, "must be in the years 1900 to 2999"

// The service doesn't know the dealership's time zone, so this is the date in the earliest one.
pub fn today(edit tx: Tx) -> Date {
  time.date(row.required(tx.one<Moment>("select now()")) + 14h)
}

// Refuses a request whose field has a day for something that can't have happened yet.
pub fn check_not_future(edit tx: Tx, day: Day, field: Literal = "day") {
  if day > today(edit tx) {
    fail error.with_field(error.bad_request("That day hasn't come yet.", code: "future_day"), field)
  }
}

// The reply to a request that adds a row.
pub data Added is Json, Row { id: Int }

// A list's `after` and `limit`, from the query string.
pub type Paging = owned.Wanted<100>

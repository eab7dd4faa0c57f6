// The values that requests and replies share. Their ranges are checked as a request is read.
import json { Json }
import sql { Row }
import server/owned

pub type Name = Text
  where 1 <= it.char_count() <= 100 and not it.is_blank(), "must have 1 to 100 characters"

// There's one way to spell a code, so that a plan and a repair line can't differ only in case.
pub type PartCode = Text
  where 1 <= it.size <= 40 and it.bytes.all(b => is_code_byte(b)),
    "must have 1 to 40 lower-case letters, digits, hyphens or underscores"

fn is_code_byte(byte: u8) -> Bool { byte is 'a'..='z' | '0'..='9' | '-' | '_' }

pub type Miles = Int where 0 <= it <= 9_999_999

// The reply to a request that adds a row.
pub data Added is Json, Row { id: Int }

// A list's `after` and `limit`, from the query string.
pub type Paging = owned.Wanted<100>

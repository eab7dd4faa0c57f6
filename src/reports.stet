// Which report a line is judged by, and what closing an order does to the car's reports. Nothing
// here reads the database.
import sql { Row }
import time { Date }
import ./coverage { Reading }
import ./orders { Line }

// A report that's neither repaired nor dismissed.
pub data OpenReport is Row { id: Int, part: Text?, reported: Reading }

// ## A line's first report

pub fn is_as_early(a: Reading, b: Reading) -> Bool { a.day <= b.day and a.miles <= b.miles }

fn precedence(reported: Reading, id: Int) -> (Date, Int, Int) { (reported.day, reported.miles, id) }

// Takes a line that's judged by the report that it names, or else by the arrival. Returns it judged
// by the earliest of that report and its part's open ones that the car arrived with.
pub fn judge(line: Line, open: [OpenReport], arrived: Reading) -> Line {
  earliest = open
      .filter(report => report.part == some(line.part) and is_as_early(report.reported, arrived))
      .min_by(report => precedence(report.reported, report.id))
    else return line
  if line.judged_by is some(named)
      and precedence(line.first_reported, named) <= precedence(earliest.reported, earliest.id) {
    return line
  }

  Line { ..line, judged_by: earliest.id, first_reported: earliest.reported }
}

// ## Closing

fn repairs(line: Line, report: OpenReport, closed_on: Date) -> Bool {
  is_for_part = report.part == some(line.part) and report.reported.day <= closed_on
  line.work is :repair and (line.fault_id == some(report.id) or is_for_part)
}

// Returns the ids of the reports that closing an order with these lines repairs.
pub fn repaired_by(lines: [Line], open: [OpenReport], closed_on: Date) -> List<Int> {
  open
    .filter(report => lines.any(line => repairs(line, report, closed_on)))
    .map(report => report.id)
}

// What closing an order does to the car's reports. Nothing here reads the database.
import sql { Row }
import time { Date }
import ./coverage { Reading }
import ./orders { Line }

// A report that's neither repaired nor dismissed.
pub data OpenReport is Row { id: Int, part: Text?, reported: Reading }

fn repairs(line: Line, report: OpenReport, closed_on: Date) -> Bool {
  line.fault_id == some(report.id)
    or (report.part == some(line.part) and report.reported.day <= closed_on)
}

// Returns the ids of the reports that closing an order with these lines repairs.
pub fn repaired_by(lines: [Line], open: [OpenReport], closed_on: Date) -> List<Int> {
  open
    .filter(report => lines.any(line => repairs(line, report, closed_on)))
    .map(report => report.id)
}

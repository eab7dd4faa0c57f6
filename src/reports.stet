// Which report a line is judged by, and what closing an order does to the car's reports. Nothing
// here reads the database.
import sql { Row }
import time { Date }
import ./coverage { Reading }
import ./orders { Line }

// A report that's neither repaired nor dismissed.
pub data OpenReport is Row { id: Int, part: Text?, reported: Reading }

// ## A line's first report

pub fn is_as_early(a: Reading, b: Reading) -> Bool { a.day <= b.day and a.miles <= b.miles }

fn precedence(reported: Reading, id: Int) -> (Date, Int, Int) { (reported.day, reported.miles, id) }

// Takes a line that's judged by the report that it names, or else by the arrival. Returns it judged
// by the earliest of that report and its part's open ones that the car arrived with.
pub fn judge(line: Line, open: [OpenReport], arrived: Reading) -> Line {
  earliest = open
      .filter(report => report.part == some(line.part) and is_as_early(report.reported, arrived))
      .min_by(report => precedence(report.reported, report.id))
    else return line
  if line.judged_by is some(named)
      and precedence(line.first_reported, named) <= precedence(earliest.reported, earliest.id) {
    return line
  }

  Line { ..line, judged_by: earliest.id, first_reported: earliest.reported }
}

// ## Closing

// How a line's fault is kept on record. The report with this id takes the line's part, and with
// none, a new report is entered.
pub data Kept { line: Line, report_id: Int? }

// `repaired` has the ids of reports.
pub data Settlement { repaired: List<Int>, kept: List<Kept> }

fn is_repaired(report: OpenReport, lines: [Line], closed_on: Date) -> Bool {
  lines.any(line => {
    is_for_part = report.part == some(line.part) and report.reported.day <= closed_on
    line.work is :repair and (line.fault_id == some(report.id) or is_for_part)
  })
}

fn must_leave_report(line: Line, lines: [Line], repaired: [Int]) -> Bool {
  match line.work {
    :repair => false
    :deferred => true
    :diagnosis => not lines.any(other => other.work is :repair and other.part == line.part)
      and not (line.fault_id is some(named) and repaired.has(named))
  }
}

fn keep_faults(unfinished: [Line], left_open: [OpenReport]) -> List<Kept> {
  var kept = List<Kept>()
  for line in unfinished {
    (part, first) = (line.part, line.first_reported)
    if left_open.any(each => each.part == some(part) and is_as_early(each.reported, first)) {
      continue
    }

    if kept.any(each => each.line.part == part and is_as_early(each.line.first_reported, first)) {
      continue
    }

    has_no_part = left_open.any(each => some(each.id) == line.judged_by and each.part is none)
      and not kept.any(each => each.report_id == line.judged_by)
    kept.push(Kept { line, report_id: if has_no_part { line.judged_by } else { none } })
  }

  kept
}

// Works out what closing an order with these lines does to the open reports.
pub fn settle(lines: [Line], open: [OpenReport], closed_on: Date) -> Settlement {
  repaired = open.filter(each => is_repaired(each, lines, closed_on)).map(each => each.id)
  left_open = open.filter(each => not is_repaired(each, lines, closed_on))
  unfinished = lines.filter(line => must_leave_report(line, lines, repaired))
  Settlement { repaired, kept: keep_faults(unfinished, left_open) }
}

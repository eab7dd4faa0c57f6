// Which report a line is judged by, and what closing an order does to the car's reports. Nothing
// here reads the database.
import sql { Row }
import time { Date }
import ./coverage { Reading }
import ./repair_lines { Line }

pub type State = open | repaired | dismissed
pub State is Row

// What the rules need to know of a fault's report.
pub data Report is Row { id: Int, part: Text?, reported: Reading, state: State }

// A report that's neither repaired nor dismissed.
pub data OpenReport is Row { id: Int, part: Text?, reported: Reading }

// ## A line's first report

pub fn is_as_early(a: Reading, b: Reading) -> Bool { a.day <= b.day and a.miles <= b.miles }

fn precedence(reported: Reading, id: Int) -> (Date, Int, Int) { (reported.day, reported.miles, id) }

// Whether the line is judged by this report, or by one that's earlier by day, miles and then id.
spec fn is_judged_no_later(line: Line, reported: Reading, id: Int) -> Bool {
  first_id = line.judged_by else return false
  first = line.first_reported
  if first.day != reported.day { return first.day < reported.day }
  if first.miles != reported.miles { return first.miles < reported.miles }
  first_id <= id
}

// Whether an order with these lines names the report for this part, for any kind of work.
spec fn is_named_for(report: OpenReport, part: Str, lines: [Line]) -> Bool {
  any line in lines { line.part == part and line.fault_id == some(report.id) }
}

spec fn counts_for(report: OpenReport, line: Line, lines: [Line], arrived: Reading) -> Bool {
  (report.part == some(line.part) or is_named_for(report, line.part, lines))
    and report.reported.day <= arrived.day
    and report.reported.miles <= arrived.miles
}

// The database keeps this true of any two readings of a car.
spec fn fit_odometer(a: Reading, b: Reading) -> Bool {
  not (a.day < b.day and a.miles > b.miles) and not (b.day < a.day and b.miles > a.miles)
}

// An earlier build's correction can have left a line naming a report from after the car arrived.
// The line keeps that name, but goes by the arrival, as one that names nothing does.
pub fn without_later_report(line: Line, arrived: Reading) -> Line {
  // No day or mileage from after the arrival counts against the customer.
  claim result.first_reported.day <= arrived.day and result.first_reported.miles <= arrived.miles

  // A report that the car arrived with isn't lost, and nothing else about the line changes.
  claim result
    == if line.first_reported.day > arrived.day or line.first_reported.miles > arrived.miles {
      Line { ..line, judged_by: none, first_reported: arrived }
    } else {
      line
    }

  if is_as_early(line.first_reported, arrived) { return line }
  Line { ..line, judged_by: none, first_reported: arrived }
}

// Takes one of an order's lines, judged by the report that it names, or else by the arrival.
// Returns it judged by the earliest of that report and its part's open ones that the car arrived
// with. Those include any that the order names for its part.
pub fn judge(line: Line, lines: [Line], open: [OpenReport], arrived: Reading) -> Line {
  // It's left as it was, or is judged by an open report that counts. So it gains no repaired one.
  claim result == line or any report in open {
    counts_for(report, line, lines, arrived)
      and result == Line { ..line, judged_by: report.id, first_reported: report.reported }
  }

  claim if line.judged_by is some(named) { is_judged_no_later(result, line.first_reported, named) }
  claim every report in open {
    if counts_for(report, line, lines, arrived) {
      is_judged_no_later(result, report.reported, report.id)
    }
  }

  // No day or mileage counts against the customer that's later than one on record for the part, or
  // one that the order names for it.
  claim if line.first_reported.day <= arrived.day and line.first_reported.miles <= arrived.miles {
    first = result.first_reported
    every report in open {
      is_possible = fit_odometer(report.reported, arrived) and fit_odometer(report.reported, first)
      is_for_part = report.part == some(line.part) or is_named_for(report, line.part, lines)
      if is_for_part and is_possible {
        first.day <= report.reported.day and first.miles <= report.reported.miles
      }
    }
  }

  named_for_part =
    Set.of(lines.filter(each => each.part == line.part).filter_map(each => each.fault_id))
  earliest = open
      .filter(report => {
        is_for_part = report.part == some(line.part) or named_for_part.has(report.id)
        is_for_part and is_as_early(report.reported, arrived)
      })
      .min_by(report => precedence(report.reported, report.id))
    else return line
  if line.judged_by is some(named)
      and precedence(line.first_reported, named) <= precedence(earliest.reported, earliest.id) {
    return line
  }

  Line { ..line, judged_by: earliest.id, first_reported: earliest.reported }
}

// ## Closing

// How a line's fault is kept on record. The report with this id takes the line's part, and with
// none, a new report is entered.
pub data Kept { line: Line, report_id: Int? }

// `repaired` has the ids of reports.
pub data Settlement { repaired: List<Int>, kept: List<Kept> }

// The first step of closing, for claims.
spec fn is_ended_by(report: OpenReport, lines: [Line], done_by: Date) -> Bool {
  (any line in lines {
    line.work is :repair and is_named_for(report, line.part, lines)
  })
    or (report.reported.day <= done_by
      and any line in lines { line.work is :repair and report.part == some(line.part) })
}

// Whether a report for this part and reading would serve the line as well as its first report.
spec fn serves(part: Text?, reported: Reading, line: Line) -> Bool {
  part == some(line.part)
    and reported.day <= line.first_reported.day
    and reported.miles <= line.first_reported.miles
}

spec fn is_kept(line: Line, kept: [Kept]) -> Bool {
  any each in kept { serves(each.line.part, each.line.first_reported, line) }
}

// Only the report that the line was judged by may take its part, and only if it has none.
spec fn may_take_part(kept: Kept, open: [OpenReport]) -> Bool {
  kept.report_id is none
    or (kept.report_id == kept.line.judged_by
      and any report in open { kept.report_id == some(report.id) and report.part is none })
}

spec fn take_different_reports(kept: [Kept]) -> Bool {
  every i, a in kept {
    every j, b in kept { i == j or a.report_id is none or a.report_id != b.report_id }
  }
}

// Whether the line is put off, or is a diagnosis that the order has no repair for, and isn't judged
// by a dismissed report.
spec fn is_unfinished(line: Line, lines: [Line], open: [OpenReport], repaired: [Int]) -> Bool {
  (line.judged_by is none or any report in open { line.judged_by == some(report.id) })
    and (line.work is :deferred
      or (line.work is :diagnosis
        and (every other in lines { other.work is not :repair or other.part != line.part })
        and every id in repaired { line.fault_id != some(id) }))
}

fn has_repair(lines: [Line], part: Str) -> Bool {
  lines.any(line => line.work is :repair and line.part == part)
}

fn is_repaired(report: OpenReport, lines: [Line], done_by: Date) -> Bool {
  claim result == is_ended_by(report, lines, done_by)

  (report.part is some(part) and report.reported.day <= done_by and has_repair(lines, part))
    or lines.any(line => line.fault_id == some(report.id) and has_repair(lines, line.part))
}

fn must_leave_report(line: Line, lines: [Line], open: [OpenReport], repaired: [Int]) -> Bool {
  claim result == is_unfinished(line, lines, open, repaired)

  // No repaired report judges an open order's line, so one that isn't open was dismissed.
  if line.judged_by is some(id) and not open.any(report => report.id == id) { return false }

  match line.work {
    :repair => false
    :deferred => true
    :diagnosis => not has_repair(lines, line.part)
      and not (line.fault_id is some(named) and repaired.has(named))
  }
}

fn keep_faults(unfinished: [Line], left_open: [OpenReport]) -> List<Kept> {
  claim every line in unfinished {
    is_kept(line, result) or any report in left_open { serves(report.part, report.reported, line) }
  }

  claim every each in result { unfinished.has(each.line) and may_take_part(each, left_open) }
  claim take_different_reports(result)

  var kept = List<Kept>()
  for line in unfinished {
    (part, first) = (line.part, line.first_reported)
    if left_open.any(each => each.part == some(part) and is_as_early(each.reported, first)) {
      continue
    }

    if kept.any(each => each.line.part == part and is_as_early(each.line.first_reported, first)) {
      continue
    }

    has_no_part = left_open.any(each => some(each.id) == line.judged_by and each.part is none)
      and not kept.any(each => each.report_id == line.judged_by)
    kept.push(Kept { line, report_id: if has_no_part { line.judged_by } else { none } })
  }

  kept
}

// Works out what closing an order with these lines does to the open reports, which have to include
// all that they name or that are for their parts. `done_by` is the order's earliest closing.
pub fn settle(lines: [Line], open: [OpenReport], done_by: Date) -> Settlement {
  // It repairs just the reports that its repair lines are for.
  claim every report in open {
    if is_ended_by(report, lines, done_by) { result.repaired.has(report.id) }
  }

  claim every id in result.repaired {
    any report in open { report.id == id and is_ended_by(report, lines, done_by) }
  }

  // A part that's repaired leaves open no report that the order names for it.
  claim every repair in lines {
    every other in lines {
      every report in open {
        is_named = other.part == repair.part and other.fault_id == some(report.id)
        if repair.work is :repair and is_named { result.repaired.has(report.id) }
      }
    }
  }

  // No fault that's neither repaired nor dismissed is forgotten, or kept by a later day or mileage.
  claim every line in lines {
    if is_unfinished(line, lines, open, result.repaired) {
      is_kept(line, result.kept) or any report in open {
        serves(report.part, report.reported, line) and not is_ended_by(report, lines, done_by)
      }
    }
  }

  // A dismissed fault doesn't come back: what's kept dates from the arrival or an open report.
  claim every each in result.kept {
    each.line.judged_by is none or any report in open { each.line.judged_by == some(report.id) }
  }

  // Only such a line leaves a report. One that takes a part stays open, had none and gets just one.
  claim every each in result.kept {
    lines.has(each.line) and is_unfinished(each.line, lines, open, result.repaired)
  }

  claim every each in result.kept {
    may_take_part(each, open.filter(report => not is_ended_by(report, lines, done_by)))
  }

  claim take_different_reports(result.kept)

  repaired = open.filter(each => is_repaired(each, lines, done_by)).map(each => each.id)
  left_open = open.filter(each => not is_repaired(each, lines, done_by))
  unfinished = lines.filter(line => must_leave_report(line, lines, open, repaired))
  Settlement { repaired, kept: keep_faults(unfinished, left_open) }
}

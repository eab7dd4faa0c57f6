// Which report a line is judged by, and what closing an order does to the car's reports. Nothing
// here reads the database.
import sql { Row }
import time { Date }
import ./coverage { Reading }
import ./repair_lines { Line }

pub type State = open | repaired | dismissed
pub State is Row

// What the rules need to know of a fault's report.
pub data Report is Row { id: Int, part: Text?, reported: Reading, state: State }

// ## A line's first report

// A line of an open order, and the report that it's judged by. `first_reported` is that report's
// day and miles, or with none, the car's arrival.
pub data Judged { line: Line, judged_by: Report?, first_reported: Reading }

pub fn is_as_early(a: Reading, b: Reading) -> Bool { a.day <= b.day and a.miles <= b.miles }

fn precedence(report: Report) -> (Date, Int, Int) {
  (report.reported.day, report.reported.miles, report.id)
}

// Whether the line is judged by this report, or by one that's earlier by day, miles and then id.
spec fn is_judged_no_later(judged: Judged, report: Report) -> Bool {
  first = judged.judged_by else return false
  (own, other) = (first.reported, report.reported)
  if own.day != other.day { return own.day < other.day }
  if own.miles != other.miles { return own.miles < other.miles }
  first.id <= report.id
}

// Whether an order with these lines names the report for this part, for any kind of work.
spec fn is_named_for(report: Report, part: Str, lines: [Line]) -> Bool {
  any line in lines { line.part == part and line.fault_id == some(report.id) }
}

spec fn is_open_for_part(report: Report, line: Line, lines: [Line]) -> Bool {
  report.state is :open
    and (report.part == some(line.part) or is_named_for(report, line.part, lines))
}

spec fn counts_for(report: Report, line: Line, lines: [Line], arrived: Reading) -> Bool {
  (line.fault_id == some(report.id) or is_open_for_part(report, line, lines))
    and report.reported.day <= arrived.day
    and report.reported.miles <= arrived.miles
}

// The database keeps this true of any two readings of a car.
spec fn fit_odometer(a: Reading, b: Reading) -> Bool {
  not (a.day < b.day and a.miles > b.miles) and not (b.day < a.day and b.miles > a.miles)
}

// Judges one of an order's lines by the earliest report that counts for it. Those are the one that
// it names and its part's open ones, if the car arrived with them. Its part's include any that the
// order names for that part.
fn judge(line: Line, lines: [Line], reports: [Report], arrived: Reading) -> Judged {
  claim result.line == line

  // It's judged by a report that counts, or else by the arrival. So it gains no repaired one.
  claim match result.judged_by {
    none => result.first_reported == arrived
    some(first) => reports.has(first)
      and counts_for(first, line, lines, arrived)
      and result.first_reported == first.reported
  }

  claim every report in reports {
    if counts_for(report, line, lines, arrived) { is_judged_no_later(result, report) }
  }

  // No day or mileage from after the arrival counts against the customer.
  claim result.first_reported.day <= arrived.day and result.first_reported.miles <= arrived.miles

  // Nor does one that's later than one on record for the part, or one that the order names for it.
  claim every report in reports {
    first = result.first_reported
    is_possible = fit_odometer(report.reported, arrived) and fit_odometer(report.reported, first)
    if is_open_for_part(report, line, lines) and is_possible {
      first.day <= report.reported.day and first.miles <= report.reported.miles
    }
  }

  named_for_part =
    Set.of(lines.filter(each => each.part == line.part).filter_map(each => each.fault_id))
  var earliest: read Report? = none
  for report in reports {
    is_for_part = report.part == some(line.part) or named_for_part.has(report.id)
    counts = (line.fault_id == some(report.id) or (report.state is :open and is_for_part))
      and is_as_early(report.reported, arrived)
    if not counts { continue }
    if earliest is some(leader) and precedence(leader) <= precedence(report) { continue }
    earliest = report
  }

  Judged { line, judged_by: earliest, first_reported: earliest?.reported else arrived }
}

// `reports` has to include all that the lines name, and the open ones for their parts.
pub fn judge_all(lines: [Line], reports: [Report], arrived: Reading) -> List<Judged> {
  lines.map(line => judge(line, lines, reports, arrived))
}

// ## Closing

// How a line's fault is kept on record. The report with this id takes the line's part, and with
// none, a new report is entered.
pub data Kept { judged: Judged, report_id: Int? }

// `repaired` has the ids of reports.
pub data Settlement { repaired: List<Int>, kept: List<Kept> }

// The first step of closing, for claims.
spec fn is_ended_by(report: Report, lines: [Line], earliest_closing: Date) -> Bool {
  (any line in lines {
    line.work is :repair and is_named_for(report, line.part, lines)
  })
    or (report.reported.day <= earliest_closing
      and any line in lines { line.work is :repair and report.part == some(line.part) })
}

// Whether a report for this part and reading would serve the line as well as its first report.
spec fn serves(part: Text?, reported: Reading, judged: Judged) -> Bool {
  part == some(judged.line.part)
    and reported.day <= judged.first_reported.day
    and reported.miles <= judged.first_reported.miles
}

spec fn is_kept(judged: Judged, kept: [Kept]) -> Bool {
  any each in kept {
    serves(each.judged.line.part, each.judged.first_reported, judged)
  }
}

// Only the report that the line was judged by may take its part, and only if it has none.
spec fn may_take_part(kept: Kept, open: [Report]) -> Bool {
  kept.report_id is none
    or (kept.report_id == kept.judged.judged_by?.id
      and any report in open { kept.report_id == some(report.id) and report.part is none })
}

spec fn take_different_reports(kept: [Kept]) -> Bool {
  every i, a in kept {
    every j, b in kept { i == j or a.report_id is none or a.report_id != b.report_id }
  }
}

// Whether the line is put off, or is a diagnosis that the order has no repair for, and isn't judged
// by a dismissed report.
spec fn is_unfinished(judged: Judged, lines: [Line], repaired: [Int]) -> Bool {
  line = judged.line
  (judged.judged_by?.state is none | some(:open))
    and (line.work is :deferred
      or (line.work is :diagnosis
        and (every other in lines { other.work is not :repair or other.part != line.part })
        and every id in repaired { line.fault_id != some(id) }))
}

fn has_repair(lines: [Line], part: Str) -> Bool {
  lines.any(line => line.work is :repair and line.part == part)
}

fn is_repaired(report: Report, lines: [Line], earliest_closing: Date) -> Bool {
  claim result == is_ended_by(report, lines, earliest_closing)

  (report.part is some(part)
      and report.reported.day <= earliest_closing
      and has_repair(lines, part))
    or lines.any(line => line.fault_id == some(report.id) and has_repair(lines, line.part))
}

fn must_leave_report(judged: Judged, lines: [Line], repaired: [Int]) -> Bool {
  claim result == is_unfinished(judged, lines, repaired)

  // A fault whose report has been dismissed or repaired isn't brought back.
  if judged.judged_by?.state is some(:dismissed | :repaired) { return false }

  line = judged.line
  match line.work {
    :repair => false
    :deferred => true
    :diagnosis => not has_repair(lines, line.part)
      and not (line.fault_id is some(named) and repaired.has(named))
  }
}

fn keep_faults(unfinished: [Judged], left_open: [Report]) -> List<Kept> {
  claim every judged in unfinished {
    is_kept(judged, result)
      or any report in left_open { serves(report.part, report.reported, judged) }
  }

  claim every each in result {
    unfinished.has(each.judged) and may_take_part(each, left_open)
  }

  claim take_different_reports(result)

  var kept = List<Kept>()
  for judged in unfinished {
    (part, first, judged_by) = (judged.line.part, judged.first_reported, judged.judged_by?.id)
    if left_open.any(each => each.part == some(part) and is_as_early(each.reported, first)) {
      continue
    }

    if kept.any(
      each => each.judged.line.part == part and is_as_early(each.judged.first_reported, first)
    ) {
      continue
    }

    has_no_part = left_open.any(each => some(each.id) == judged_by and each.part is none)
      and not kept.any(each => each.report_id == judged_by)
    kept.push(Kept { judged, report_id: if has_no_part { judged_by } else { none } })
  }

  kept
}

// Works out what closing an order with these lines does to the open reports, which have to include
// all that they name or that are for their parts. The work was done by the order's earliest
// closing, so a later report for its part is of a fault that came back.
pub fn settle(all_judged: [Judged], open: [Report], earliest_closing: Date) -> Settlement {
  spec lines = all_judged.map(judged => judged.line)

  // It repairs just the reports that its repair lines are for.
  claim every report in open {
    if is_ended_by(report, lines, earliest_closing) { result.repaired.has(report.id) }
  }

  claim every id in result.repaired {
    any report in open {
      report.id == id and is_ended_by(report, lines, earliest_closing)
    }
  }

  // A part that's repaired leaves open no report that the order names for it.
  claim every repair in lines {
    every other in lines {
      every report in open {
        is_named = other.part == repair.part and other.fault_id == some(report.id)
        if repair.work is :repair and is_named { result.repaired.has(report.id) }
      }
    }
  }

  // No fault that's neither repaired nor dismissed is forgotten, or kept by a later day or mileage.
  claim every judged in all_judged {
    if is_unfinished(judged, lines, result.repaired) {
      is_kept(judged, result.kept) or any report in open {
        serves(report.part, report.reported, judged)
          and not is_ended_by(report, lines, earliest_closing)
      }
    }
  }

  // A dismissed fault doesn't come back: what's kept dates from the arrival or an open report.
  claim every each in result.kept {
    if each.judged.judged_by is some(report) { report.state is :open }
  }

  // Only such a line leaves a report. One that takes a part stays open, had none and gets just one.
  claim every each in result.kept {
    all_judged.has(each.judged) and is_unfinished(each.judged, lines, result.repaired)
  }

  claim every each in result.kept {
    may_take_part(each, open.filter(report => not is_ended_by(report, lines, earliest_closing)))
  }

  claim take_different_reports(result.kept)

  entered = all_judged.map(judged => judged.line)
  repaired = open.filter(each => is_repaired(each, entered, earliest_closing)).map(each => each.id)
  left_open = open.filter(each => not is_repaired(each, entered, earliest_closing))
  unfinished = all_judged.filter(judged => must_leave_report(judged, entered, repaired))
  Settlement { repaired, kept: keep_faults(unfinished, left_open) }
}

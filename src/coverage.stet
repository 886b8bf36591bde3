// The route for a member's hours toward health coverage.
import error
import json { Json }
import time { YearMonth }
import server/http { Request, SignedIn }
import server/verbs { Verbs }
import ./access
import ./state { database, dispatcher_role, Shift, ShiftKey, State }
import ./terms { Hours }

pub fn add_routes(edit router: http.Router<Text>) { router.read("GET /members/:id/coverage", show) }

// The last month of the period, which is this one unless it's given.
data Period is http.Query { through: YearMonth? }

pub data Month is Json { month: YearMonth, hours: Hours }

pub data CoverageView is Json {
  months: List<Month>,
  hours: Hours,
  hours_needed: Hours,
  hours_to_go: Hours,
  is_met: Bool,
}

fn show(caller: SignedIn<Text>, request: Request, id: Str, period: Period) -> CoverageView {
  last = period.through else time.date(Clock.now()).year_month()
  database.read(request, state => coverage_of(state, caller, id, last))
}

pub fn coverage_of(state: State, caller: SignedIn<Text>, id: Str, last: YearMonth) -> CoverageView {
  claim if succeeds and caller.role < dispatcher_role {
    every line in result.months { line.hours.units == worked(state, caller.id, line.month) }
  }

  view(state, access.member(state, caller, id).0, last)
}

type ShiftRow = (ShiftKey, Shift)

// The hundredths of an hour in every stored shift of that member's in that month.
spec fn worked(state: State, member: Str, month: YearMonth) -> Int {
  state.shifts.entries()
    .filter((((who, date, _), _)) => who == member and date.year_month() == month)
    .sum(((_, shift)) => shift.hours.units)
}

fn view(state: State, member: Str, last: YearMonth) -> CoverageView {
  // Each month of the period is there once, with exactly the hours that are stored for it.
  claim if succeeds {
    result.months.size == state.policy().coverage_months and every at, line in result.months {
      line.month.months_until(last) == result.months.size - 1 - at
    }
  }

  claim if succeeds {
    every line in result.months { line.hours.units == worked(state, member, line.month) }
  }

  claim if succeeds {
    result.hours.units == result.months.sum(line => line.hours.units)
      and result.hours_needed == state.policy().coverage_hours
      and result.is_met == (result.hours >= result.hours_needed)
      and result.hours_to_go.units == max(result.hours_needed.units - result.hours.units, 0)
  }

  claim if last.year >= 2 { succeeds }

  policy = state.policy()
  first = last.plus_months(1 - policy.coverage_months)
    else fail error.bad_request("that period begins before the year 0", code: "bad_month")
  months = List.filled_by(policy.coverage_months, later => {
    month = first.plus_months(later) else panic("it's no later than the last")
    Month { month, hours: hours_in(state, member, month) }
  })

  hours = months.sum(month => month.hours)
  is_met = hours >= policy.coverage_hours
  hours_to_go: Hours = if is_met { 0 } else { policy.coverage_hours - hours }
  CoverageView { months, hours, hours_needed: policy.coverage_hours, hours_to_go, is_met }
}

// This goes a day at a time, since the prover doesn't know which keys lie between two dates.
fn hours_in(state: State, member: Str, month: YearMonth) -> Hours {
  claim result.units == worked(state, member, month)

  spec rows = state.shifts.entries()
  var total: Hours = 0
  for day in 1..month.last_day().day + 1 {
    invariant total.units == worked_before(rows, member, month, day)

    date = time.Date { year: month.year, month: month.month, day }
    total += hours_on(state, member, date)
  }

  total
}

fn hours_on(state: State, member: Str, date: time.Date) -> Hours {
  claim result.units == worked_on(state.shifts.entries(), member, date)

  shifts = shifts_on(state, member, date)
  spec wanted = state.shifts.entries().filter(row => is_on(row, member, date))
  proof same_members_sorted(shifts, wanted, (a, b) => a.0.2 < b.0.2)
  shifts.sum(((_, shift)) => shift.hours)
}

// These are in the order of their jobs' ids.
fn shifts_on(state: State, member: Str, date: time.Date) -> List<ShiftRow> {
  claim every row in result { is_on(row, member, date) }
  claim every row in result { state.shifts.entries().has(row) }
  claim every row in state.shifts.entries() {
    if is_on(row, member, date) { result.has(row) }
  }

  claim result.strictly_sorted((a, b) => a.0.2 < b.0.2)

  state.shifts.all().under((member, date)).to_list()
}

spec fn is_on(row: ShiftRow, member: Str, date: time.Date) -> Bool {
  (who, day, _) = row.0
  who == member and day == date
}

spec fn worked_on(rows: [ShiftRow], member: Str, date: time.Date) -> Int {
  rows.filter(row => is_on(row, member, date)).sum(((_, shift)) => shift.hours.units)
}

spec fn worked_before(rows: [ShiftRow], member: Str, month: YearMonth, day: Int) -> Int {
  rows
    .filter(
      (((who, date, _), _)) => who == member and date.year_month() == month and date.day < day
    )
    .sum(((_, shift)) => shift.hours.units)
}

// The route for a member's hours toward health coverage.
import error
import json { Json }
import time { YearMonth }
import server/http { Request, SignedIn }
import server/verbs { Verbs }
import ./access
import ./state { database, State }
import ./terms { Hours }

pub fn add_routes(edit router: http.Router<Text>) { router.read("GET /members/:id/coverage", show) }

// The last month of the period, which is this one unless it's given.
data Period is http.Query { through: YearMonth? }

data Month is Json { month: YearMonth, hours: Hours }

data CoverageView is Json {
  months: List<Month>,
  hours: Hours,
  hours_needed: Hours,
  hours_to_go: Hours,
  is_met: Bool,
}

fn show(caller: SignedIn<Text>, request: Request, id: Str, period: Period) -> CoverageView {
  last = period.through else time.date(Clock.now()).year_month()
  database.read(request, state => {
    (member_id, _) = access.member(state, caller, id)
    policy = state.policy()
    first = last.plus_months(1 - policy.coverage_months)
      else fail error.bad_request("that period begins before the year 0", code: "bad_month")
    months =
      first.through(last).map(month => Month { month, hours: hours_in(state, member_id, month) })
    hours = months.sum(month => month.hours)
    is_met = hours >= policy.coverage_hours
    hours_to_go: Hours = if is_met { 0 } else { policy.coverage_hours - hours }
    CoverageView { months, hours, hours_needed: policy.coverage_hours, hours_to_go, is_met }
  })
}

fn hours_in(state: State, member: Str, month: YearMonth) -> Hours {
  shifts = state.shifts.all().from((member, month.first_day())).through((member, month.last_day()))
  shifts.values().sum(shift => shift.hours)
}

// The routes for the support, overhang and height limits.
import error
import json { Json }
import server/http { Request, Response, SignedIn }
import server/verbs { Verbs }
import ./access { Supervisor }
import ./limits { Limits, Overhang, Percent, Tolerance }
import ./paging { Page, Wanted }
import ./state { database, LimitChange }

pub fn add_routes(edit router: http.Router<Text>) {
  router.read("GET /limits", show)
  router.read("GET /limits/history", list_changes)

  // allow(mass-assignment): a supervisor may set every limit.
  router.write("PUT /limits", set)
}

fn show(_: SignedIn<Text>) -> Limits { database.state().limits }

// A limit that's left out keeps the figure in force, but none can be null.
data NewLimits {
  min_support_percent: Percent?,
  max_overhang_mm: Overhang?,
  height_tolerance_mm: Tolerance?,
}

NewLimits is Json { null_is_none = false }

fn set(caller: Supervisor, request: Request, new: NewLimits) -> Response {
  if (new.min_support_percent, new.max_overhang_mm, new.height_tolerance_mm) is (none, none, none) {
    fail error.bad_request("give at least one limit")
  }

  database.write(request, caller, (state, tx) => {
    limits = Limits {
      min_support_percent: new.min_support_percent else state.limits.min_support_percent,
      max_overhang_mm: new.max_overhang_mm else state.limits.max_overhang_mm,
      height_tolerance_mm: new.height_tolerance_mm else state.limits.height_tolerance_mm,
    }

    state.limits = limits
    change = LimitChange { at: tx.now, by: tx.user_id, limits }
    state.limit_changes.insert(state.limit_changes.size(), change)
    http.json_of(200, limits)
  })
}

data ChangeView is Json { at: Moment, by: Text, limits: Limits }

fn list_changes(_: SignedIn<Text>, request: Request, wanted: Wanted) -> Page<ChangeView> {
  database.read(request, state => {
    page = state.limit_changes.all().page(wanted.from, wanted.limit, (_, change) => {
      ChangeView { at: change.at, by: change.by, limits: change.limits }
    })

    Page { items: page.items, next: page.next }
  })
}

// The routes for the support and overhang limits.
import json { Json }
import server/http { Request, Response, SignedIn }
import server/verbs { Verbs }
import ./access { Supervisor }
import ./limits { Limits }
import ./paging { Page, Wanted }
import ./state { database, LimitChange }

pub fn add_routes(edit router: http.Router<Text>) {
  router.read("GET /limits", show)
  router.read("GET /limits/history", list_changes)

  // allow(mass-assignment): a supervisor sets both limits.
  router.write("PUT /limits", set)
}

fn show(_: SignedIn<Text>) -> Limits { database.state().limits }

fn set(caller: Supervisor, request: Request, limits: Limits) -> Response {
  database.write(request, caller, (state, tx) => {
    state.limits = limits
    change = LimitChange { at: tx.now, by: tx.user_id, limits }
    state.limit_changes.insert(state.limit_changes.size(), change)
    http.json_of(200, limits)
  })
}

data ChangeView is Json { at: Moment, by: Text, limits: Limits }

fn list_changes(_: SignedIn<Text>, request: Request, wanted: Wanted) -> Page<ChangeView> {
  database.read(request, state => {
    page = state.limit_changes.all().page(wanted.from, wanted.limit, (_, change) => {
      ChangeView { at: change.at, by: change.by, limits: change.limits }
    })

    Page { items: page.items, next: page.next }
  })
}

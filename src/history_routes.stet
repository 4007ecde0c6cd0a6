// The route for a plan's history.
import json { Json }
import server/http { Request, SignedIn }
import server/verbs { Verbs }
import ./inspection { Finding }
import ./limits { Limits }
import ./paging { Page, Wanted }
import ./plans
import ./state { database, Event }

pub fn add_routes(edit router: http.Router<Text>) { router.read("GET /plans/:id/history", list) }

data EventView is Json {
  at: Moment,
  by: Text,
  revision: Int,
  action: Text,
  limits: Limits? = none,
  at_fault: List<Finding>? = none,
  reason: Text? = none,
}

fn view(event: Event) -> EventView {
  base = EventView { at: event.at, by: event.by, revision: event.revision, action: "" }
  match event.action {
    :created => EventView { ..base, action: "created" }
    :revised => EventView { ..base, action: "revised" }
    :refused(limits, at_fault) => EventView { ..base, action: "refused", limits, at_fault }
    :sealed(limits) => EventView { ..base, action: "sealed", limits }
    :reopened(reason) => EventView { ..base, action: "reopened", reason }
  }
}

// The oldest event comes first.
fn list(_: SignedIn<Text>, request: Request, id: Str, wanted: Wanted) -> Page<EventView> {
  database.read(request, state => {
    _ = plans.find(state, id)  // An unknown plan gets 404, and not an empty list.
    page = state.history.all().under(id).page(wanted.from, wanted.limit, (_, event) => view(event))
    Page { items: page.items, next: page.next }
  })
}

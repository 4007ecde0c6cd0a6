// The route for a plan's history.
import json { Json }
import server/http { Request, SignedIn }
import server/verbs { Verbs }
import ./inspection { Finding }
import ./limits { Limits }
import ./paging { Page, Wanted }
import ./plans
import ./state { database, Event, State }

pub fn add_routes(edit router: http.Router<Text>) { router.read("GET /plans/:id/history", list) }

data EventView is Json {
  at: Moment,
  by: Text,
  revision: Int,
  action: Text,
  limits: Limits? = none,
  at_fault: List<Finding>? = none,
  reason: Text? = none,
}

fn view(event: Event) -> EventView {
  claim shows(result, event)

  base = EventView { at: event.at, by: event.by, revision: event.revision, action: "" }
  match event.action {
    :created => EventView { ..base, action: "created" }
    :revised => EventView { ..base, action: "revised" }
    :refused(limits, at_fault) => EventView { ..base, action: "refused", limits, at_fault }
    :sealed(limits) => EventView { ..base, action: "sealed", limits }
    :reopened(reason) => EventView { ..base, action: "reopened", reason }
  }
}

// The oldest event comes first.
fn list(_: SignedIn<Text>, request: Request, id: Str, wanted: Wanted) -> Page<EventView> {
  database.read(request, state => page_of(state, id, wanted))
}

fn page_of(state: State, id: Str, wanted: Wanted) -> Page<EventView> {
  // Each entry is one of this plan's events.
  claim if succeeds {
    every item in result.items {
      any key: (Text, Int) {
        key.0 == id and state.history.row(key) is some(event) and shows(item, event)
      }
    }
  }

  _ = plans.find(state, id)  // An unknown plan gets 404, and not an empty list.
  page = state.history.all().under(id).page(wanted.from, wanted.limit, (_, event) => view(event))
  Page { items: page.items, next: page.next }
}

spec fn shows(item: EventView, event: Event) -> Bool {
  item.at == event.at
    and item.by == event.by
    and item.revision == event.revision
    and match event.action {
      :created => item.action == "created"
      :revised => item.action == "revised"
      :refused(limits, at_fault) =>
        item.action == "refused" and item.limits == limits and item.at_fault == at_fault
      :sealed(limits) => item.action == "sealed" and item.limits == limits
      :reopened(reason) => item.action == "reopened" and item.reason == reason
    }
}

// The routes that store plans and show them.
import error
import server/http { Created, Reply, Request, Response, SignedIn }
import server/verbs { Verbs }
import ./inputs { OnlyRevision, Seen }
import ./paging { Page, PageSize }
import ./plan_views { PlanView, view, view_of }
import ./plans
import ./stack { Stack }
import ./state { database, Status }

pub fn add_routes(edit router: http.Router<Text>) {
  // allow(mass-assignment): a Stack is only what the loader describes.
  router.write("POST /plans", create)

  // allow(mass-assignment): as above.
  router.write("PUT /plans/:id", revise)
  router.read("GET /plans", list)
  router.read("GET /plans/:id", show)
  router.read("GET /plans/:id/revisions/:revision", show_revision)
}

fn create(caller: SignedIn<Text>, request: Request, stack: Stack) -> Response {
  database.write(request, caller, (state, tx) => {
    id = plans.create(edit state, edit tx, stack)
    Created(view_of(state, id)).respond()
  })
}

fn revise(
  caller: SignedIn<Text>,
  request: Request,
  id: Str,
  _: OnlyRevision,
  seen: Seen,
  stack: Stack,
) -> Response {
  claim before plans.revise(seen_revision: named) { named == seen.revision }

  database.write(request, caller, (state, tx) => {
    plans.revise(edit state, tx, id, seen.revision, stack)
    http.json_of(200, view_of(state, id))
  })
}

data Search is http.Query { status: Status?, from: Text = "", limit: PageSize = 50 }

// The newest plan comes first.
fn list(_: SignedIn<Text>, request: Request, search: Search) -> Page<PlanView> {
  database.read(request, state => {
    Search { status, from, limit } = search
    page = if status is some(wanted) {
      state.plans.all_with_key(it => it.status, wanted.name).reversed().page(from, limit, view)
    } else {
      state.plans.all().reversed().page(from, limit, view)
    }

    Page { items: page.items, next: page.next }
  })
}

fn show(_: SignedIn<Text>, request: Request, id: Str) -> PlanView {
  database.read(request, state => {
    plan = plans.find(state, id)
    PlanView { ..view(id, plan), stack: plans.current_stack(state, id, plan) }
  })
}

fn show_revision(_: SignedIn<Text>, request: Request, id: Str, revision: Int) -> Stack {
  database.read(request, state => error.found(state.stacks.get((id, revision))))
}

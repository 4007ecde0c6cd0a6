// The routes for stacking plans.
import json { Json }
import server/http { Created, Reply, Request, Response, SignedIn }
import server/verbs { Verbs }
import ./stack { Stack }
import ./state { database }

pub fn add_routes(edit router: http.Router<Text>) { router.write("POST /plans", create) }

data PlanView is Json { id: Text, revision: Int }

fn create(caller: SignedIn<Text>, request: Request, stack: Stack) -> Response {
  database.write(request, caller, (state, tx) => {
    id = tx.new_id()
    state.stacks.insert((id, 1), stack)
    Created(PlanView { id, revision: 1 }).respond()
  })
}

// How a plan is shown in a reply.
import json { Json }
import ./limits { Limits }
import ./plans
import ./stack { Stack }
import ./state { Plan, State, Status }

data SealView is Json { at: Moment, by: Text, limits: Limits }

pub data PlanView is Json {
  id: Text,
  reference: Text,
  revision: Int,
  status: Status,
  seal: SealView?,
  stack: Stack? = none,
}

pub fn view(id: Str, plan: Plan) -> PlanView {
  PlanView {
    id,
    reference: plan.reference,
    revision: plan.revision,
    status: plan.status(),
    seal: plan.seal.map(sealed => SealView { at: sealed.at, by: sealed.by, limits: sealed.limits }),
  }
}

pub fn view_of(state: State, id: Str) -> PlanView { view(id, plans.find(state, id)) }

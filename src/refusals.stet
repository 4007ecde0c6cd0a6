// The reply to a seal that's refused, as it's saved and as it's sent.
import json { Json }
import server/http { Response }
import ./inspection { Finding }
import ./limits { Limits }

// This begins as every other error does.
pub data Refusal is Json {
  error: Text,
  message: Text,
  revision: Int,
  limits: Limits,
  at_fault: List<Finding>,
}

// The store discards a change that answers with a 4xx, and the history has to keep a refusal. So
// inside the change a refusal has this status, which no client sees. It's stored with the reply,
// for repeats, so it can't simply be changed.
const saved_status = 202

pub fn to_save(revision: Int, limits: Limits, at_fault: List<Finding>) -> Response {
  claim is_saved_form(result, revision, limits, at_fault)

  message = "the plan has {at_fault.size.with_noun("box", "boxes")} at fault"
  http.json_of(saved_status, Refusal { error: "unsafe_stack", message, revision, limits, at_fault })
}

// A refusal is sent with 422, so that a client that only looks at the status won't ship the pallet.
// Any other reply is sent as it was saved.
pub fn to_send(take saved: Response) -> Response {
  if saved.status != saved_status { return saved }
  http.json(422, saved.bytes()?.utf8() else panic("a refusal has no body"))
}

// The response is a refusal that's ready to save, with this revision, and these limits and
// findings.
pub spec fn is_saved_form(
  response: Response,
  revision: Int,
  limits: Limits,
  at_fault: [Finding],
) -> Bool {
  response.status == saved_status and response.bytes() is some(body) and any refusal: Refusal {
    json.spells(body, refusal)
      and refusal.revision == revision
      and refusal.limits == limits
      and refusal.at_fault == at_fault
  }
}

pub spec fn is_sent_form(sent: Response, saved: Response) -> Bool {
  sent.bytes() == saved.bytes()
    and sent.status == if saved.status == saved_status { 422 } else { saved.status }
}

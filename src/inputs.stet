// A handler's inputs that refuse what the library would skip. A revision that's named in the wrong
// way mustn't be ignored, or the change would be made to whichever one is current.
import error
import json { Json }
import url
import server/http { Request }

// The revision that the caller saw, if they name one. An empty `?revision=` is refused, since a
// client that sends it meant to have the check.
pub data Seen { revision: Int? }
pub Seen is http.Query { null_is_none = false }

// The query has no name but `revision`.
pub type OnlyRevision {}

pub OnlyRevision is http.Input {
  source = :request
  fn read(request: Request, _name: Str) -> OnlyRevision {
    (_, query) = request.target().cut('?')
    for param in url.parse_query(query else "") {
      if param.name != "revision" { fail unknown_name(param.name) }
    }

    OnlyRevision {}
  }
}

data NoFields is Json {}

// The body has to be empty or `{}`, whatever its content type.
pub fn check_no_fields(body: http.Body) {
  if body.bytes.is_empty() { return }
  _ = json.decode_strict<NoFields>(body.bytes) catch e {
    if not e.path.is_empty() { fail unknown_name(e.path) }
    fail error.bad_request("the body has to be empty, or an empty JSON object")
  }
}

// This is how the library refuses an unknown name in a JSON body.
fn unknown_name(name: Str) -> error.Error {
  error.with_field(error.bad_request("isn't a known field", code: "unknown_name"), name)
}

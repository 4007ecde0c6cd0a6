// Helpers for the scenes, which run the real server on a simulated network, disk and clock.
import json
import server/scenarios { Reply, TestClient, as_user }
import ../main
import ../stack { Stack }

const tokens: List<Text> = [
  "LOADER_TOKENS=lee:lee-0123456789abcdef,liz:liz-0123456789abcdef",
  "SUPERVISOR_TOKENS=sue:sue-0123456789abcdef",
]

pub fn with_server(scene: fn()) { scenarios.run(main.main, settings: tokens, scene) }

// A server whose limits are 70%, 20 mm and 0 mm.
pub fn with_usual_limits(scene: fn()) {
  with_server(() => {
    _ = person("sue").put("/limits", limits_json(70, 20))
    scene()
  })
}

// Lee and Liz are loaders, and Sue is a supervisor.
pub fn person(name: Str) -> TestClient {
  as_user(name).with_header("authorization", "Bearer {name}-0123456789abcdef")
}

pub fn with_key(name: Str, key: Str) -> TestClient {
  person(name).with_header("idempotency-key", key)
}

// Lee adds a plan, and this returns its path.
pub fn add_plan(stack: Stack) -> Text {
  "/plans/{person("lee").post("/plans", json.encode(stack)).text_at("id")}"
}

pub fn add_customer_plan(stack: Stack, terms: Str) -> Text {
  "/plans/{person("lee").post("/plans", with_terms(stack, terms)).text_at("id")}"
}

// The stack's JSON, with `terms` as its customer limits.
pub fn with_terms(stack: Stack, terms: Str) -> Text {
  json.encode(stack).replace(`"pallet":`, "\"customer_limits\":{terms},\"pallet\":")
}

pub fn limits_json(percent: Int, overhang: Int, tolerance: Int = 0) -> Text {
  json.object()
    .put("min_support_percent", percent)
    .put("max_overhang_mm", overhang)
    .put("height_tolerance_mm", tolerance)
    .finish()
}

// The body of a reopening.
pub const torn = `{"reason":"a box is torn"}`

pub fn is_bad_field(reply: Reply, field: Str) -> Bool {
  reply.status() == 400 and reply.text_at("field") == field
}

pub fn is_conflict(reply: Reply, code: Str) -> Bool {
  reply.status() == 409 and reply.text_at("error") == code
}

// Describes the boxes that a refusal names, as in `a["overlap"] top["support"]`.
pub fn named_in(refusal: Reply) -> Text {
  expect refusal.status() == 422
  List
    .filled_by(refusal.int_at("at_fault.size"), i => {
      refusal.text_at("at_fault.{i}.id") + refusal.json_at("at_fault.{i}.faults")
    })
    .join(" ")
}

// Describes a plan's history, as in "lee created 1, liz revised 2".
pub fn history_of(plan: Str) -> Text {
  reply = person("lee").get("{plan}/history?limit=200")
  List
    .filled_by(reply.int_at("items.size"), i => {
      ["by", "action", "revision"].map(field => reply.text_at("items.{i}.{field}")).join(" ")
    })
    .join(", ")
}

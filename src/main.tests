// These tests run the real server on a simulated network, disk and clock.
import json
import server/access_test { Customer }
import server/request_search
import server/scenarios { TestClient, anonymous, as_user }
import ./samples { box, sound_stack, stack_of }

const tokens: List<Text> = [
  "LOADER_TOKENS=lee:lee-0123456789abcdef,liz:liz-0123456789abcdef",
  "SUPERVISOR_TOKENS=sue:sue-0123456789abcdef",
]

fn with_server(scene: fn()) { scenarios.run(main, settings: tokens, scene) }

// Lee and Liz are loaders, and Sue is a supervisor.
fn person(name: Str) -> TestClient {
  as_user(name).with_header("authorization", "Bearer {name}-0123456789abcdef")
}

test "loaders and supervisors can add a plan, and strangers can't" with scenarios {
  with_server(() => {
    body = json.encode(sound_stack())
    expect person("lee").post("/plans", body).status() == 201
    expect person("sue").post("/plans", body).status() == 201
    expect person("eve").post("/plans", body).status() == 401
    expect anonymous().post("/plans", body).status() == 401
  })
}

test "a plan that makes no sense is refused, and the reply says where" with scenarios {
  with_server(() => {
    good = json.encode(sound_stack())
    pallet = `"reference":"r","pallet":{"length_mm":1,"width_mm":1}`
    for (body, field) in [
      (good.replace(`"id":"b"`, `"id":"a"`), "layers"),
      (good.replace(`"id":"b"`, `"id":" "`), "layers[1].boxes[0].id"),
      (good.replace(`"weight_g":10000`, `"weight_g":-1`), "layers[0].boxes[0].weight_g"),
      (good.replace(`"height_mm":100`, `"height_mm":0`), "layers[0].boxes[0].height_mm"),
      (good.replace(`"x_mm":0`, `"x_mm":0.5`), "layers[0].boxes[0].x_mm"),
      (good.replace(`"length_mm":1200`, `"length_mm":10001`), "pallet.length_mm"),
      ("\{{pallet},\"layers\":[]}", "layers"),
      ("\{{pallet},\"layers\":[\{\"boxes\":[]}]}", "layers[0].boxes"),
    ] {
      reply = person("lee").post("/plans", body)
      expect reply.status() == 400 and reply.text_at("field") == field
    }
  })
}

// The access test and the request search find each route by themselves.
fn set_up_warehouse(name: Str) -> Customer {
  (sue, lee) = (person("sue"), person("lee"))
  _ = lee.post("/plans", json.encode(stack_of([[box("box of {name}", 0, 400)]])))
  Customer { people: [sue, lee] }
}

test "each route refuses those who may not use it" with scenarios {
  set_time_limit(5m)
  access_test.run(with_server, set_up_warehouse, [:shared("/*")])
}

test "no sequence of requests breaks a rule" (seed: request_search.Seed) with scenarios {
  request_search.run(with_server, seed, set_up_warehouse)
}

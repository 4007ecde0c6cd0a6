// Signing in, and the lists of tokens.
import json
import server/scenarios { anonymous, start_command }
import ../main
import ../samples { sound_stack }
import ./helpers { person, with_server }

test "loaders and supervisors can add a plan, and strangers can't" with scenarios {
  with_server(() => {
    body = json.encode(sound_stack())
    expect person("lee").post("/plans", body).status() == 201
    expect person("sue").post("/plans", body).status() == 201
    expect person("eve").post("/plans", body).status() == 401
    expect anonymous().post("/plans", body).status() == 401
  })
}

test "the server starts just if every token has 16 bytes, however it's listed" with scenarios {
  (setting, other) =
    each(("LOADER_TOKENS", "SUPERVISOR_TOKENS"), ("SUPERVISOR_TOKENS", "LOADER_TOKENS"))

  // A name doesn't count toward its token's size.
  list = each(
    `a-name-of-over-16-bytes:TOKEN`,
    `al:TOKEN,bo:bo-0123456789abcdef`,
    `bo:bo-0123456789abcdef,al:TOKEN`,
    `{"TOKEN":"a-name-of-over-16-bytes"}`,
    ` {"bo,0123456789abcdef": "bo", "TOKEN": "al"}`,
  )

  scenarios.run(main.main, autostart: false, settings: ["{other}=\{}"], () => {
    for (size, ending) in [
      (2, "zq"),
      (15, "z"),
      (15, ":z"),
      (15, "éé"),
      (16, "z"),
      (16, ":z"),
      (16, "éé"),
    ] {
      token = "z".repeat(size - ending.size) + ending
      written = if list.contains(`"`) { token.replace("z", `\u007a`) } else { token }
      server = start_command("{setting}='{list.replace("TOKEN", written)}'")
      if size < 16 {
        expect server.wait_for_exit(5s) == 2
        expect server.stderr().contains(setting) and not server.stderr().contains(other)
        expect not server.stderr().contains(token) and not server.stderr().contains(written)
      } else {
        expect server.wait_for_exit(5s) is none and server.stdout().starts_with("ready")
        server.signal(:term)
        expect server.wait_for_exit(1m) == 0
      }
    }
  })
}

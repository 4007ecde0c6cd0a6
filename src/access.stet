// Who is calling. Everyone works in one warehouse and sees all of its data, so the only distinction
// is between loaders and supervisors.
import json
import settings
import server/auth
import server/config
import server/http

pub const loader_role = 0
pub const supervisor_role = 1

// The caller of a route that's only for supervisors. main makes theirs the staff role.
pub type Supervisor = http.Staff<Text>

pub type Roster { loaders: config.Tokens, supervisors: config.Tokens }

// The history knows people only by name, so a name or a token that's in both lists is refused.
pub fn Roster.from_settings() -> Roster {
  loaders = read_tokens("LOADER_TOKENS")
  supervisors = read_tokens("SUPERVISOR_TOKENS")
  if loaders.overlaps(supervisors) or loaders.names().any(name => supervisors.has(name)) {
    fail settings.invalid("LOADER_TOKENS", "shares a name or a token with SUPERVISOR_TOKENS")
  }

  Roster { loaders, supervisors }
}

const min_token_bytes = 16

// The library only warns of a short token, and keeps just hashes, so this reads the setting again.
// The message doesn't say whose token it is, in case a name and its token were swapped.
fn read_tokens(setting: Literal) -> config.Tokens {
  tokens = config.tokens_from_env(setting)
  list = settings.secret(setting) else panic("the setting was just read")
  if token_sizes(list.expose()).any(size => size < min_token_bytes) {
    fail settings.invalid(
      setting,
      "has a token of under {min_token_bytes} bytes, which could be guessed",
    )
  }

  tokens
}

// `list` is one that the library accepted: `name:token` pairs, or JSON that maps tokens to names.
fn token_sizes(list: Str) -> List<Int> {
  if json.try_decode<Map<Text, Text>>(list) is some(names) {
    return names.map((token, _) => token.size)
  }

  list.split(',').map(pair => (pair.cut(':').1 else panic("a pair has no token")).size)
}

pub fn Roster.sign_in(self, request: http.SignInRequest) -> auth.SignIn<Text> {
  // A caller has the name and the role of the list that their token was found in.
  claim if result is :known(caller) {
    (caller.role == supervisor_role and is_listed(caller.caller_id, @supervisors))
      or (caller.role == loader_role and is_listed(caller.caller_id, @loaders))
  }

  if auth.verify_token(request.bearer(), @supervisors) is some(proof) {
    return auth.by_proof(proof, supervisor_role)
  }

  auth.by_proof(auth.verify_token(request.bearer(), @loaders), loader_role)
}

spec fn is_listed(name: Str, list: config.Tokens) -> Bool {
  any auth.verify_token(_, tokens) returned some(proof) {
    identical(tokens, list) and proof.id == name
  }
}

// Who is calling. Operators and workers have tokens, which the server's settings list by name.
import error
import unix { Stderr }
import server/auth
import server/config
import server/http
import server/verbs

const worker_role = 0
pub const operator_role = 1

pub type Operator = http.Staff<Text>

// An operator isn't a worker, so that a worker's name always comes from WORKER_TOKENS.
pub check Worker { pub readonly caller: http.SignedIn<Text> }

pub Worker is verbs.Caller<Text> {
  checks = ["worker"]
  fn admit(take by: http.SignedIn<Text>, _given: (), edit _tx: verbs.NoDatabase) -> Worker {
    if by.role != worker_role { fail error.forbidden() }
    Worker { caller: by }
  }
}

pub type Tokens { operators: config.Tokens, workers: config.Tokens }

pub fn Tokens.from_settings() -> Tokens {
  operators = config.tokens_from_env("OPERATOR_TOKENS")
  workers = config.tokens_from_env("WORKER_TOKENS")
  for name in workers.names() {
    if has_dot_part(name) { fail refuse_name(name) }
  }

  Tokens { operators, workers }
}

const part_separators = ascii_set(`/\;`)

// An operator names a worker in a path, and the library refuses any path that has such a part.
fn has_dot_part(name: Str) -> Bool {
  name.split_in(part_separators).any(part => part == "." or part == "..")
}

fn refuse_name(name: Str) -> error.Error {
  // The error itself would garble a backslash. The library allows no line break in a name.
  _ = Stderr.write("error: rename the worker {name}\n")
  config.invalid(
    "WORKER_TOKENS",
    "a name can't be . or .., or have such a part between slashes, backslashes or semicolons",
  )
}

pub fn Tokens.sign_in(self, request: http.SignInRequest) -> auth.SignIn<Text> {
  // A token that's in both lists is a worker's.
  claim if result is :known(caller) and caller.role != worker_role {
    auth.verify_token(request.bearer(), @workers) returned none
  }

  if auth.verify_token(request.bearer(), @workers) is some(proof) {
    return auth.by_proof(proof, worker_role)
  }

  auth.by_proof(auth.verify_token(request.bearer(), @operators), operator_role)
}

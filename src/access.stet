// Who is calling. Operators and workers have tokens, which the server's settings list by name.
import server/auth
import server/config
import server/http

pub const operator_role = 1

pub type Operator = http.Staff<Text>

pub type Tokens { operators: config.Tokens }

pub fn Tokens.from_settings() -> Tokens {
  Tokens { operators: config.tokens_from_env("OPERATOR_TOKENS") }
}

pub fn Tokens.sign_in(self, request: http.SignInRequest) -> auth.SignIn<Text> {
  auth.by_proof(auth.verify_token(request.bearer(), @operators), operator_role)
}

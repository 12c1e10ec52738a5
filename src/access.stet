// Who may do what. Operators have tokens from a setting, and may do anything.
import server/auth
import server/config
import server/http

pub const operator_role = 1

pub type Operator = http.Staff<Text>

pub fn sign_in(operators: config.Tokens, request: http.SignInRequest) -> auth.SignIn<Text> {
  auth.by_proof(auth.verify_token(request.bearer(), operators), operator_role)
}

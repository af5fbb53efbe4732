// Who may do what. Operators are the operations staff, whose tokens are in a setting.
import server/auth
import server/config
import server/http

pub const operator_role = 1

pub fn is_operator(role: Int) -> Bool { role >= operator_role }

pub fn sign_in(operators: config.Tokens, request: http.SignInRequest) -> auth.SignIn<Text> {
  auth.by_proof(auth.verify_token(request.bearer(), operators), operator_role)
}

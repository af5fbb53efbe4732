// Who may do what. Operators are the operations staff, whose tokens are in a setting. Parties are
// the company and its banks, who sign in with keys that operators issue.
import codec
import server/auth
import server/config
import server/http
import ./state { database }

const party_role = 0
pub const operator_role = 1

pub fn is_operator(role: Int) -> Bool { role >= operator_role }

// The id that a party signs in with. The prefix keeps it apart from an operator of the same name.
pub fn user_id_of(party: Str) -> Text { "party:{party}" }

pub fn sign_in(operators: config.Tokens, request: http.SignInRequest) -> auth.SignIn<Text> {
  if auth.verify_token(request.bearer(), operators) is some(proof) {
    return auth.by_proof(proof, operator_role)
  }

  auth.by_hash(request.bearer(), hash => {
    party = database.state().key_holder(codec.hex(hash)) else return :unknown
    :found(user_id_of(party), party_role)
  })
}

// Who may do what. Operators have tokens from a setting. The nodes of a simulation share one key,
// which works only for that simulation.
import codec
import error
import server/auth
import server/config
import server/http { SignedIn }
import server/saved_state { Tx }
import server/verbs
import ./state { database }

part proofs/access

const node_role = 0
pub const operator_role = 1

pub fn sign_in(operators: config.Tokens, request: http.SignInRequest) -> auth.SignIn<Text> {
  if auth.verify_token(request.bearer(), operators) is some(proof) {
    return auth.by_proof(proof, operator_role)
  }

  auth.by_hash(request.bearer(), hash => {
    (id, _) =
      database.state().simulations.find(it => it.key_hash, codec.hex(hash)) else return :unknown
    :found(account_of_nodes(id), node_role)
  })
}

fn account_of_nodes(id: Str) -> Text { "nodes:{id}" }

fn has_key(caller: SignedIn<Text>, id: Str) -> Bool {
  caller.role == node_role and caller.id == account_of_nodes(id)
}

pub type Operator = http.Staff<Text>

pub fn is_by_operator(tx: Tx) -> Bool { tx.role == operator_role }

pub data InSimulation { id: Text }

// Has the key of the simulation in the path.
pub check KeyHolder { pub readonly by: SignedIn<Text> }

pub KeyHolder is verbs.Caller<Text> {
  checks = ["node key"]
  fn admit(take by: SignedIn<Text>, given: InSimulation, edit _tx: verbs.NoDatabase) -> KeyHolder {
    if not has_key(by, given.id) { fail error.forbidden() }
    KeyHolder { by }
  }
}

// Has that key, or is an operator.
pub check Participant { pub readonly by: SignedIn<Text> }

pub Participant is verbs.Caller<Text> {
  checks = ["node key or operator"]
  fn admit(
    take by: SignedIn<Text>,
    given: InSimulation,
    edit _tx: verbs.NoDatabase,
  ) -> Participant {
    if by.role != operator_role and not has_key(by, given.id) { fail error.forbidden() }
    Participant { by }
  }
}

// Who may do what. Anyone with a token may read, and each kind of write belongs to one role.
import error
import server/auth
import server/config
import server/http { SignedIn }
import server/verbs { NoDatabase }

// A change with no caller has the code 0.
pub table Role | code: Int {
  game         | 1
  designer     | 2
  producer     | 3
}

pub type Tokens { game: config.Tokens, designer: config.Tokens, producer: config.Tokens }

pub fn tokens_from_env() -> Tokens {
  Tokens {
    game: config.tokens_from_env("GAME_TOKENS"),
    designer: config.tokens_from_env("DESIGNER_TOKENS"),
    producer: config.tokens_from_env("PRODUCER_TOKENS"),
  }
}

pub fn Tokens.sign_in(self, request: http.SignInRequest) -> auth.SignIn<Text> {
  if auth.verify_token(request.bearer(), @game) is some(proof) {
    return auth.by_proof(proof, Role.game.code)
  }

  if auth.verify_token(request.bearer(), @designer) is some(proof) {
    return auth.by_proof(proof, Role.designer.code)
  }

  auth.by_proof(auth.verify_token(request.bearer(), @producer), Role.producer.code)
}

// Roles are separate jobs and not ranks, so a producer can't write recipes and then commit them.
fn demand_role(caller: SignedIn<Text>, role: Role) {
  if caller.role != role.code {
    fail error.forbidden("this needs a {role}'s token", code: "wrong_role")
  }
}

pub check Game { pub readonly caller: SignedIn<Text> }

pub Game is verbs.Caller<Text> {
  checks = ["game"]
  fn admit(take by: SignedIn<Text>, _given: (), edit _tx: NoDatabase) -> Game {
    demand_role(by, :game)
    Game { caller: by }
  }
}

pub check Designer { pub readonly caller: SignedIn<Text> }

pub Designer is verbs.Caller<Text> {
  checks = ["designer"]
  fn admit(take by: SignedIn<Text>, _given: (), edit _tx: NoDatabase) -> Designer {
    demand_role(by, :designer)
    Designer { caller: by }
  }
}

pub check Producer { pub readonly caller: SignedIn<Text> }

pub Producer is verbs.Caller<Text> {
  checks = ["producer"]
  fn admit(take by: SignedIn<Text>, _given: (), edit _tx: NoDatabase) -> Producer {
    demand_role(by, :producer)
    Producer { caller: by }
  }
}

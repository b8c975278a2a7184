// Rolling a migration back, which a producer does a portion at a time.
import format
import json { Json }
import server/http { Request, Response, SignedIn }
import server/verbs { Verbs }
import ./access { Producer }
import ./portions { NextPortion }
import ./rollbacks { Counts }
import ./state { Stage, database }

pub fn add_routes(edit router: http.Router<Text>) {
  router.write("POST /migrations/:id/rollback", roll_back)
  router.with(http.Options { slow: :finish }, group => {
    group.read("GET /migrations/:id/rollback", look_first)
  })
}

data RollbackReply is Json { counts: format.Flat<Counts>, stage: Stage }

fn roll_back(producer: Producer, request: Request, id: Str, next: NextPortion) -> Response {
  database.write(request, producer.caller, (state, _) => {
    counts = rollbacks.roll_back(edit state, id, next.size)
    http.json_of(200, RollbackReply { counts: format.Flat(counts), stage: state.stage_of(id) })
  })
}

fn look_first(_: SignedIn<Text>, request: Request, id: Str) -> RollbackReply {
  database.read(request, state => {
    counts = rollbacks.count_remaining(state, id)
    RollbackReply { counts: format.Flat(counts), stage: state.stage_of(id) }
  })
}

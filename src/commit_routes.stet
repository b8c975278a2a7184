// Committing a migration, which a producer does a portion at a time.
import format
import json { Json }
import server/http { Request, Response }
import server/verbs { Verbs }
import ./access { Producer }
import ./commits { Portion }
import ./portions { NextPortion }
import ./state { Stage, database }

pub fn add_routes(edit router: http.Router<Text>) {
  router.write("POST /migrations/:id/portions", commit)
}

data PortionReply is Json { portion: format.Flat<Portion>, stage: Stage }

// The server keeps the place, so a producer who got no reply just asks again.
fn commit(producer: Producer, request: Request, id: Str, next: NextPortion) -> Response {
  database.write(request, producer.caller, (state, tx) => {
    portion = commits.commit_portion(edit state, id, next.size, tx.now)
    http.json_of(200, PortionReply { portion: format.Flat(portion), stage: state.stage_of(id) })
  })
}

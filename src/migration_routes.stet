// Migrations, which a designer uploads as drafts.
import error
import format
import json { Json }
import server/http { Request, Response, SignedIn }
import server/verbs { Verbs }
import ./access { Designer }
import ./bodies { NoFields }
import ./drafts
import ./items { Coins }
import ./paging { Paging }
import ./recipes { Recipes }
import ./state { Migration, Outcome, Stage, State, Title, database }

pub fn add_routes(edit router: http.Router<Text>) {
  router.read("GET /migrations", list)
  router.read("GET /migrations/:id", show)

  // allow(mass-assignment): a designer chooses every field of a recipe.
  router.write("POST /migrations", upload)
  router.write("DELETE /migrations/:id", discard)
}

const max_recipes = 2_000

data Summary is Json { id: Text, title: Text, designer: Text, allowed_loss: Coins, stage: Stage }

fn Summary.of(state: State, id: Str, migration: Migration) -> Summary {
  Summary {
    id,
    title: migration.title,
    designer: migration.designer,
    allowed_loss: migration.allowed_loss,
    stage: state.stage_of(id),
  }
}

data Summaries is Json { migrations: List<Summary>, next: Text? }

fn list(_: SignedIn<Text>, request: Request, paging: Paging) -> Summaries {
  database.read(request, state => {
    page = state.migrations.all()
      .page(paging.from, paging.limit, (id, each) => some(Summary.of(state, id, each)))
    Summaries { migrations: page.items, next: page.next }
  })
}

data Details is Json { summary: format.Flat<Summary>, receipts: Map<Text, Int>, recipes: Recipes }

fn show(_: SignedIn<Text>, request: Request, id: Str) -> Details {
  database.read(request, state => {
    migration = error.found(state.migrations.get(id))
    receipts: Map<Text, Int> =
      Map.of(Outcome.all, outcome => (outcome.name, state.count_of(id, outcome)))
    Details {
      summary: format.Flat(Summary.of(state, id, migration)),
      receipts,
      recipes: migration.recipes,
    }
  })
}

data Upload is Json { title: Title, allowed_loss: Coins, recipes: Recipes }

fn upload(designer: Designer, request: Request, sent: Upload) -> Response {
  Upload { title, allowed_loss, recipes } = sent
  if not 1 <= recipes.size <= max_recipes {
    fail error.with_field(error.bad_request("send 1 to {max_recipes} recipes"), "recipes")
  }

  database.write(request, designer.caller, (state, tx) => {
    drafts.check_items(state, recipes)
    id = tx.new_id()
    migration = Migration { title, designer: tx.user_id, allowed_loss, recipes }
    state.migrations.insert(id, migration)
    http.json_of(201, Summary.of(state, id, migration))
  })
}

fn discard(
  designer: Designer,
  request: Request,
  id: Str,
  body: http.Body,
  fields: http.Later<NoFields>,
) -> Response {
  bodies.check_empty(body, fields)
  database.write(request, designer.caller, (state, _) => {
    if error.found(state.migrations.get(id)).progress is not :draft {
      fail error.conflict("only a draft can be discarded", code: "already_started")
    }

    state.migrations.remove(id)
    http.empty(204)
  })
}

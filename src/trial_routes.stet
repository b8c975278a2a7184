// What a migration would do, to everyone and to one character.
import error
import json { Json }
import server/http { Request, Response, SignedIn }
import server/verbs { Verbs }
import ./drafts
import ./inventory { Stack }
import ./items { Coins }
import ./paging { PageSize }
import ./replies
import ./rollbacks
import ./state { Migration, State, database }
import ./trial { Forecast, PlayerLoss, Totals }
import ./verdict { Report }

pub fn add_routes(edit router: http.Router<Text>) {
  router.read("GET /migrations/:id/trial/:character", preview)
  router.with(http.Options { slow: :finish }, group => {
    group.read("GET /migrations/:id/trial", try_all)
  })
}

// A draft can't be tried once another migration has retired its product, as it can't be committed.
fn migration_to_try(state: State, id: Str) -> Migration {
  rollbacks.check_not_begun(state, id)
  migration = error.found(state.migrations.get(id))
  if migration.progress is :draft { drafts.check_items(state, migration.recipes) }
  migration
}

// `held` leaves out the players who have no character that is or would be held.
data Wanted is http.Query { held: Bool = false, skip: Size = 0, limit: PageSize = 50 }

data Ranking is Json { totals: Totals, player_count: Int, players: List<PlayerLoss> }

fn try_all(_: SignedIn<Text>, request: Request, id: Str, wanted: Wanted) -> Ranking {
  database.read(request, state => {
    var tried = trial.run(state, id, migration_to_try(state, id))
    if wanted.held { tried.players.retain(player => player.has_held()) }
    rest = tried.players[min(wanted.skip, tried.players.size)..]
    Ranking {
      totals: tried.totals,
      player_count: tried.players.size,
      players: copy rest.first_items(wanted.limit),
    }
  })
}

data After is Json { coins: Coins, worn: Map<Text, Text>, backpack: List<Stack> }
data Preview is Json { forecast: Forecast, report: Report?, after: After? }

fn preview(_: SignedIn<Text>, request: Request, id: Str, character: Str) -> Response {
  outlook = database.read(request, state => {
    migration = migration_to_try(state, id)
    before = error.found(state.characters.get(character)).inventory
    trial.outlook_of(state, id, migration, character, before, state.catalog())
  })

  after = outlook.change.map(change => {
    After { coins: change.after.coins, worn: change.after.worn, backpack: change.after.backpack }
  })

  replies.with_stacks(200, Preview {
    forecast: outlook.forecast,
    report: outlook.change?.report,
    after,
  })
}

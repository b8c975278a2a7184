// Saving and loading characters, which the game does.
import error
import json { Json }
import server/http { Request, Response, SignedIn }
import server/verbs { Verbs }
import ./access { Game }
import ./inventory { Inventory, Stack }
import ./items { Coins, Id, Level, SlotCount }
import ./replies { about }
import ./state { Character, database }
import ./tally { Tally }

pub fn add_routes(edit router: http.Router<Text>) {
  router.read("GET /characters/:id", show)

  // allow(mass-assignment): the game chooses every field of a stack.
  router.write("PUT /characters/:id", save)
}

// A trial reads them all in one request.
const max_characters = 200_000

// What the game loads is also what it saves. The chest isn't here, so a save can't touch it.
data Save is Json {
  player: Id,
  version: Size = 0,  // the version that was loaded, or 0 for a new character
  level: Level,
  backpack_slots: SlotCount,
  coins: Coins,
  worn: Map<Text, Text>,
  backpack: List<Stack>,
}

fn Save.of(character: Character) -> Save {
  Inventory { level, backpack_slots, coins, worn, backpack, chest: _ } = character.inventory
  Save {
    player: character.player,
    version: character.version,
    level,
    backpack_slots,
    coins,
    worn,
    backpack,
  }
}

fn show(_: SignedIn<Text>, request: Request, id: Id) -> Response {
  character = error.found(database.read(request, state => state.characters.get(id)))
  replies.with_stacks(200, Save.of(character))
}

fn save(game: Game, request: Request, id: Id, sent: Save) -> Response {
  database.write(request, game.caller, (state, _) => {
    was = state.characters.get(id)
    if sent.version != (was?.version else 0) {
      fail error.conflict("load the character again, since it has changed", code: "stale_version")
    }

    if was is some(stored) and stored.player != sent.player {
      fail error.conflict("the character belongs to another player", code: "other_player")
    }

    if was is none and state.characters.size() >= max_characters {
      fail error.conflict(
        "there's room for {max_characters} characters",
        code: "too_many_characters",
      )
    }

    Save { player, version, level, backpack_slots, coins, worn, backpack } = sent
    chest = was?.inventory.chest else Tally {}
    inventory = Inventory { level, backpack_slots, coins, worn, backpack, chest }
    if state.flaw_in(inventory) is some(flaw) {
      fail about(error.new(422, "{flaw.problem.message}", code: "{flaw.problem}"), flaw.about)
    }

    if state.retired_gain(was?.inventory, inventory) is some(item) {
      fail about(
        error.conflict("a character can't gain a retired item", code: "retired_item"),
        item,
      )
    }

    character = Character { player, version: version + 1, inventory }
    state.characters.put(id, character)
    replies.with_stacks(if was is none { 201 } else { 200 }, Save.of(character))
  })
}

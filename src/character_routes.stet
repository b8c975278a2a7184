// Saving and loading characters and claiming from the chest, which the game does.
import error
import json { Json }
import server/http { Request, Response, SignedIn }
import server/verbs { Verbs }
import ./access { Game }
import ./characters
import ./inventory { Inventory, Stack }
import ./items { Coins, Id, Level, SlotCount }
import ./paging { Paging }
import ./replies
import ./state { Character, database }

pub fn add_routes(edit router: http.Router<Text>) {
  router.read("GET /characters/:id", show)

  // allow(mass-assignment): the game chooses every field of a stack.
  router.write("PUT /characters/:id", save)
  router.read("GET /players/:player/chest", show_chest)
  router.write("POST /characters/:id/claims", claim_items)
}

// What the game loads is also what it saves. The chest isn't here, so a save can't touch it.
data Save is Json {
  player: Id,
  version: Size = 0,  // the version that was loaded, or 0 for a new character
  level: Level,
  backpack_slots: SlotCount,
  coins: Coins,
  worn: Map<Text, Text>,
  backpack: List<Stack>,
}

fn Save.of(character: Character) -> Save {
  Inventory { level, backpack_slots, coins, worn, backpack, chest: _ } = character.inventory
  Save {
    player: character.player,
    version: character.version,
    level,
    backpack_slots,
    coins,
    worn,
    backpack,
  }
}

fn show(_: SignedIn<Text>, request: Request, id: Id) -> Response {
  character = error.found(database.read(request, state => state.characters.get(id)))
  replies.with_stacks(200, Save.of(character))
}

fn save(game: Game, request: Request, id: Id, sent: Save) -> Response {
  database.write(request, game.caller, (state, _) => {
    Save { player, version, level, backpack_slots, coins, worn, backpack } = sent
    inventory = Inventory { level, backpack_slots, coins, worn, backpack }
    character = characters.save(edit state, id, Character { player, version, inventory })
    replies.with_stacks(if version == 0 { 201 } else { 200 }, Save.of(character))
  })
}

data Shelf is Json { character: Text, items: Map<Text, Size> }
data Chest is Json { shelves: List<Shelf>, next: Text? }

fn show_chest(_: SignedIn<Text>, request: Request, player: Str, paging: Paging) -> Chest {
  database.read(request, state => {
    if state.characters.count_by(it => it.player, player) == 0 { fail error.not_found() }
    rows = state.characters.all_with_key(it => it.player, player)
    page = rows.page(paging.from, paging.limit, (id, character) => {
      items = character.inventory.chest.counts
      if items.is_empty() { none } else { some(Shelf { character: id, items }) }
    })

    Chest { shelves: page.items, next: page.next }
  })
}

type ClaimSize = Size where it >= 1

// `shelf` is another of the player's characters, if the item overflowed from them.
data Claim is Json { version: Size, item: Text, count: ClaimSize, shelf: Text? = none }

fn claim_items(game: Game, request: Request, id: Id, sent: Claim) -> Response {
  database.write(request, game.caller, (state, _) => {
    Claim { version, item, count, shelf } = sent
    character = characters.claim_from_chest(edit state, id, version, shelf else id, item, count)
    replies.with_stacks(200, Save.of(character))
  })
}

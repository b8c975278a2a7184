// Migrates thousands of characters through the built server, some of them as large as a save can
// be, and kills it partway. Then it adds up what everyone owns, and does the same for a rollback,
// which has to get past a duplicate. Last, a migration that pays too little holds the largest
// characters, who are paid the difference.
import exec
import json { Json }
import settings
import tasks
import web

const ordinary_characters = 5_000
const largest_characters = 40
const kinds = 500  // of old item, each with its own new item

data Stack is Json { item: Text, count: Int = 1, contents: List<Stack> = [] }

data Save is Json {
  player: Text,
  version: Int = 0,
  level: Int,
  backpack_slots: Int,
  coins: Int,
  worn: Map<Text, Text>,
  backpack: List<Stack>,
}

fn start() -> exec.Child {
  program = settings.program("PROGRAM") else panic("PROGRAM isn't set")
  env: List<exec.Variable> = [
    exec.Variable { name: "GAME_TOKENS", value: "game:{token_of("game")}" },
    exec.Variable { name: "DESIGNER_TOKENS", value: "designer:{token_of("designer")}" },
    exec.Variable { name: "PRODUCER_TOKENS", value: "producer:{token_of("producer")}" },
  ]

  options = exec.Start { output: :pipe, error: :inherit, env, overrides: exec.any_environment() }
  :started(server) = exec.start(program, options) else panic("the server didn't start")
  if Exec.stream(server, :output)?.next() is none { panic("the server didn't start") }
  server
}

fn token_of(role: Str) -> Text { "{role}-0123456789abcdef" }

fn client(role: Str) -> web.Client {
  url = settings.url("URL") else panic("URL isn't set")
  web.Client { site: web.site(url), auth: web.bearer_from_secret(token_of(role), url) }
}

fn catalog() -> Text {
  var items = json.object()
    .raw("sack", `{"value":30,"bag_slots":1000}`)
    .raw("pouch", `{"value":30,"bag_slots":10}`)
  for kind in 0..kinds {
    items = items
      .raw("old{kind}", `{"value":10,"stack_limit":50}`)
      .raw("new{kind}", `{"value":15,"stack_limit":5}`)
  }

  json.object().object("items", items).finish()
}

// Three old items become two new ones, and sacks shrink to pouches. A leftover is worth 10.
fn migration(coins_per_leftover: Int) -> Text {
  var recipes =
    json.object().raw("sack", `{"gives":{"item":"pouch","count":1},"coins_per_leftover":0}`)
  for kind in 0..kinds {
    gives = json.object().put("item", "new{kind}").put("count", 2)
    recipes = recipes.object(
      "old{kind}",
      json.object()
        .put("batch", 3)
        .object("gives", gives)
        .put("coins_per_leftover", coins_per_leftover),
    )
  }

  json.object().put("title", "Rework").put("allowed_loss", 0).object("recipes", recipes).finish()
}

fn character(number: Int) -> Save {
  stacks = if number < largest_characters { 999 } else { 40 }
  contents = List.filled_by(stacks, i => Stack {
    item: "old{(number + i * 7) % kinds}",
    count: 1 + (number + i) % 50,
  })

  backpack: List<Stack> = [Stack { item: "sack", contents }]
  Save { player: "p{number}", level: 1, backpack_slots: 20, coins: 0, worn: Map(), backpack }
}

fn price_of(item: Str) -> Int {
  if item.starts_with("old") { 10 } else if item.starts_with("new") { 15 } else { 30 }
}

fn worth(stacks: [Stack]) -> Int {
  stacks.sum(stack => stack.count * price_of(stack.item) + worth(stack.contents))
}

fn is_converted(stacks: [Stack]) -> Bool {
  stacks.all(
    stack => (stack.item == "pouch" or stack.item.starts_with("new"))
      and stack.count <= 5
      and is_converted(stack.contents)
  )
}

data Draft is Json { id: Text }
data Totals is Json { allowed: Int, lost: Int, gained: Int }
data Trial is Json { totals: Totals }
data Portion is Json { stage: Text }
data Counts is Json { restored: Int, reversed: Int }
data Shelf is Json { items: Map<Text, Int> }
data Chest is Json { shelves: List<Shelf> }

fn next_portion(id: Str, route: Str) -> Text {
  client("producer").post_json<Portion>("/migrations/{id}/{route}", `{"size":1000}`).stage
}

// Each kill lands in a portion, or just before or after one.
fn finish_with_kills(edit server: exec.Child, id: Str, route: Str, last_stage: Str) {
  for delay in [5ms, 20ms, 40ms, 80ms] {
    _ = tasks.all(
      () => next_portion(id, route) catch _ { "cut off" },
      () => {
        _ = tasks.sleep(delay)
        _ = exec.stop(server, :kill, 0s)
      },
    )

    server = start()
  }

  while next_portion(id, route) != last_stage {}
}

fn save(game: web.Client, number: Int, sent: Save) {
  body = json.encode_deep(sent)
  _ = game.request("/characters/c{number}", web.Request { method: "PUT", body: :json(body) })
}

// With leftovers paid in full, these recipes neither make nor destroy value, so an item that's lost
// or paid twice would show.
fn check_character(game: web.Client, number: Int, earned: Int = 0) {
  now = game.get_json<Save>("/characters/c{number}")
  var total = now.coins - earned + worth(now.backpack)
  for shelf in game.get_json<Chest>("/players/p{number}/chest").shelves {
    for item, count in shelf.items { total += count * price_of(item) }
  }

  if not is_converted(now.backpack) { panic("c{number} has an old item, or too large a stack") }
  if total != worth(character(number).backpack) { panic("c{number}'s worth has changed") }
}

// Every other character earns a coin between their conversion and its rollback.
fn earned_by(number: Int) -> Int { number % 2 }

fn add_up(stacks: [Stack], edit owned: Map<Text, Int>) {
  for stack in stacks {
    owned.get_or_insert(stack.item, 0) += stack.count
    add_up(stack.contents, edit owned)
  }
}

fn check_rolled_back(game: web.Client, number: Int) {
  (first, now) = (character(number), game.get_json<Save>("/characters/c{number}"))
  var had = Map<Text, Int>(), has = Map<Text, Int>()
  add_up(first.backpack, edit had)
  add_up(now.backpack, edit has)
  for shelf in game.get_json<Chest>("/players/p{number}/chest").shelves {
    for item, count in shelf.items { has.get_or_insert(item, 0) += count }
  }

  if has != had or now.coins != earned_by(number) { panic("c{number} doesn't own what they did") }
  if now.version != 3 + earned_by(number) { panic("c{number} wasn't rolled back just once") }
  if earned_by(number) == 0 and now.backpack != first.backpack {
    panic("c{number} wasn't restored")
  }
}

fn pay_the_difference(game: web.Client, id: Str, number: Int) {
  body = `{"accepted_loss":0,"extra_coins":1000000000000}`
  _ = client("producer").post("/migrations/{id}/receipts/c{number}/approve", :json(body))
  check_character(game, number, earned_by(number))
}

fn main() {
  var server = start()
  (game, designer) = (client("game"), client("designer"))
  _ = designer.post("/items", :json(catalog()))
  characters = ordinary_characters + largest_characters
  _ = tasks.map_index(characters, max_tasks: 16, number => save(game, number, character(number)))

  id = designer.post_json<Draft>("/migrations", migration(coins_per_leftover: 10)).id
  totals = designer.get_json<Trial>("/migrations/{id}/trial").totals
  if totals != (Totals { allowed: characters, lost: 0, gained: 0 }) {
    panic("the trial found {totals}")
  }

  finish_with_kills(edit server, id, "portions", "done")
  _ = tasks.map_index(characters, max_tasks: 16, number => {
    check_character(game, number)
    if earned_by(number) == 0 { return }
    loaded = game.get_json<Save>("/characters/c{number}")
    save(game, number, Save { ..loaded, coins: loaded.coins + earned_by(number) })
  })

  duplicate = designer.post_json<Draft>("/migrations", migration(coins_per_leftover: 10)).id
  while next_portion(duplicate, "portions") != "done" {}
  finish_with_kills(edit server, duplicate, "rollback", "rolled_back")

  counts = designer.get_json<Counts>("/migrations/{id}/rollback")
  if counts != (Counts { restored: characters / 2, reversed: characters / 2 }) {
    panic("looking first found {counts}")
  }

  finish_with_kills(edit server, id, "rollback", "rolled_back")
  _ = tasks.map_index(characters, max_tasks: 16, number => check_rolled_back(game, number))

  stingy = designer.post_json<Draft>("/migrations", migration(coins_per_leftover: 7)).id
  while next_portion(stingy, "portions") != "reviewing" {}
  _ = tasks.map_index(
    largest_characters,
    max_tasks: 16,
    number => pay_the_difference(game, stingy, number),
  )
  if exec.stop(server, :term, 10s) is not :exited(0) { panic("the server didn't stop cleanly") }
}

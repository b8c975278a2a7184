// These tests run the real server on a simulated network, disk and clock.
import server/scenarios { Reply, TestClient, anonymous, as_user, kill, start }

with scenarios

fn with_server(scene: fn()) {
  tokens = [
    "GAME_TOKENS=realm:realm-0123456789abcdef",
    "DESIGNER_TOKENS=dina:dina-0123456789abcdef",
    "PRODUCER_TOKENS=pat:pat-0123456789abcdef",
  ]

  scenarios.run(main, settings: tokens, scene)
}

fn client(name: Str) -> TestClient {
  as_user(name).with_header("authorization", "Bearer {name}-0123456789abcdef")
}

fn game() -> TestClient { client("realm") }
fn designer() -> TestClient { client("dina") }
fn producer() -> TestClient { client("pat") }

// A refusal's status and code, and what it's about if it says.
fn refusal(reply: Reply) -> Text {
  subject = if reply.body.contains(`"about"`) { " {reply.text_at("about")}" } else { "" }
  "{reply.status()} {reply.text_at("error")}{subject}"
}

const herb = `{"items":{"herb":{"value":15,"stack_limit":20}}}`

test "an item survives a crash, and can be uploaded again but not changed" {
  with_server(() => {
    expect designer().post("/items", herb).int_at("added") == 1
    kill()
    start([])
    expect designer().post("/items", herb).int_at("added") == 0

    changed = `{"items":{"moss":{"value":1},"herb":{"value":16,"stack_limit":20}}}`
    expect refusal(designer().post("/items", changed)) == "409 item_exists herb"
    expect designer().post("/items", `{"items":{"moss":{"value":2}}}`).int_at("added") == 1
  })
}

test "an item that makes no sense is refused" {
  with_server(() => {
    for item in [
      `"a":{"value":-1}`,
      `"a":{"value":1,"stack_limit":0}`,
      `"a":{"value":1,"stack_limit":2,"bag_slots":4}`,
      `"a":{"value":1,"bag_slots":4,"gear":{"slots":["back"]}}`,
      `"a":{"value":1,"gear":{"slots":[]}}`,
      `"a/b":{"value":1}`,
      `"":{"value":1}`,
    ] {
      expect designer().post("/items", "\{\"items\":\{{item}}}").status() == 400
    }
  })
}

test "only a designer adds items" {
  with_server(() => {
    expect anonymous().post("/items", herb).status() == 401
    expect client("stranger").post("/items", herb).status() == 401
    expect refusal(game().post("/items", herb)) == "403 wrong_role"
    expect refusal(producer().post("/items", herb)) == "403 wrong_role"
  })
}

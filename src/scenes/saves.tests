// Saving and loading characters.
import tasks
import server/scenarios { anonymous, kill, start }
import ../samples { bag, carrying, nested, stack }
import ./steps { designer, game, producer, refusal, save, save_body, with_catalog, with_server }

with scenarios

// Each ASCII character, those that decoders treat specially, and every short run of those that mean
// something in a path.
fn odd_names() -> Set<Text> {
  var names = Set.of(List.filled_by(128, byte => "a{Char(u8(byte))}"))
  for (first, last) in [
    (0x80, 0xa0),       // more control characters
    (0x2028, 0x202e),   // line breaks, and changes of direction
    (0xd7ff, 0xd7ff),   // the last before the surrogates
    (0xfeff, 0xfeff),   // the byte-order mark
    (0xfff9, 0x10000),  // specials and noncharacters
    (0x10ffff, 0x10ffff),
  ] {
    for code in first..=last {
      odd = Char.of(u32(code)) else panic("it isn't a surrogate")
      for name in ["{odd}", "a{odd}", "{odd}{odd}"] { names.add(name) }
    }
  }

  pieces = ["", ".", "..", ";", "\\", "%2e", "é"]
  for first in pieces {
    for second in pieces {
      for third in pieces { names.add("{first}{second}{third}") }
    }
  }

  names
}

test "a character survives a crash, and what's loaded can be saved once" {
  with_catalog(() => {
    saved = save("ama", carrying(2, nested(8, [stack("herb", 20)])))
    expect saved.status() == 201
    kill()
    start([])

    loaded = producer().get("/characters/ama").body
    expect loaded == saved.body
    expect game().put("/characters/ama", loaded).int_at("version") == 2
    expect refusal(game().put("/characters/ama", loaded)) == "409 stale_version"
    expect game().get("/characters/eto").status() == 404
  })
}

test "a save that isn't sound is refused" {
  with_catalog(() => {
    overfull = carrying(1, [bag("pouch", [stack("herb", 21)])])
    expect refusal(save("ama", overfull)) == "422 over_stack_limit herb"
    expect refusal(save("ama", carrying(1, [stack("moss")]))) == "422 unknown_item moss"
    expect refusal(save("ama", carrying(1, nested(9, [stack("herb")]))))
      == "422 nested_too_deep pouch"
    expect game().get("/characters/ama").status() == 404
  })
}

test "only the game saves a character, and only for their own player" {
  with_catalog(() => {
    body = save_body(carrying(1, []), 0, "nadia")
    expect designer().put("/characters/ama", body).status() == 403
    expect producer().put("/characters/ama", body).status() == 403
    expect game().put("/characters/ama", body).status() == 201
    expect anonymous().get("/characters/ama").status() == 401
    expect refusal(save("ama", carrying(1, []), 1, "samuel")) == "409 other_player"
  })
}

test "a new character is refused if no path could name their player's chest" {
  with_catalog(() => {
    for player in [";.;", "..\\nadia", "nadia\u{7f}"] {
      expect refusal(save("ama", carrying(1, []), player: player)) == "422 bad_player"
    }
  })
}

test "a new character's player can contain the mark of a badly decoded name, but can't be it" {
  with_catalog(() => {
    body = save_body(carrying(1, []), 0, "nadia")
    expect refusal(game().put("/characters/ama", body.replace("nadia", `\ufffd`)))
      == "422 bad_player"
    expect game().get("/characters/ama").status() == 404
    expect game().put("/characters/ama", body.replace("nadia", `a\ufffd`)).status() == 201
    expect game().get("/players/a%EF%BF%BD/chest").status() == 200
  })
}

test "a player can have just the ids that a character can, and their chest is then shown" {
  with_server(() => {
    for i, name in odd_names().keys() {
      in_path = name.percent_encode()
      is_id = save(in_path, carrying(1, [])).status() == 201
      expect (save("hero{i}", carrying(1, []), player: name).status() == 201) == is_id
      expect (game().get("/players/{in_path}/chest").status() == 200) == is_id
    }
  })
}

test "of two saves from the same version, only one is kept" {
  with_catalog(() => {
    _ = save("ama", carrying(1, []))
    statuses = simulate(only: [], () => {
      tasks.map_index(2, i => save("ama", carrying(1, [stack("herb", i + 1)]), 1).status())
    })

    expect statuses.sorted() == [200, 409]
    expect game().get("/characters/ama").int_at("backpack.0.count")
      == if statuses[0] == 200 { 1 } else { 2 }
  })
}

// The rules about characters and their inventories.
part of state

fn inventories_are_sound(before: State, after: State, edit tx: Tx) {
  holds = after.characters.all_changes(before.characters, (_, _, now) => {
    now is some(character) and after.flaw_in(character.inventory) is none
  })

  tx.guard_rule("every inventory is sound", holds)
  proved require if may_assume_valid(before, tx) { holds }
}

fn versions_go_up_by_one(before: State, after: State, edit tx: Tx) {
  holds = after.characters.all_changes(before.characters, (_, was, now) => {
    now?.version == (was?.version else 0) + 1
  })

  tx.guard_rule("each change to a character has the next version", holds)
  proved require if may_assume_valid(before, tx) { holds }
}

fn characters_keep_their_players(before: State, after: State, edit tx: Tx) {
  holds = after.characters.all_changes(before.characters, (_, was, now) => {
    was is none or now?.player == was?.player
  })

  kept = tx.keeps_rule("a character stays with their player", holds)
  proved require kept
}

fn only_rollbacks_give_retired_items(before: State, after: State, edit tx: Tx) {
  holds = after.characters.all_changes(before.characters, (id, was, now) => {
    undoes_conversion(before, after, id)
      or (now is some(character)
        and after.retired_gain(was?.inventory, character.inventory) is none)
  })

  tx.guard_rule("only a rollback gives a character a retired item", holds)
  proved require if may_assume_valid(before, tx) { holds }
}

// `save` and `claim_from_chest` each prove what they do to a chest, but nothing proves this of
// every route.
fn chests_are_accounted_for(before: State, after: State, edit tx: Tx) {
  holds = after.characters.all_changes(before.characters, (id, was, now) => {
    settles(before, after, id)
      or undoes_conversion(before, after, id)
      or (now is some(character)
        and only_claims(before, after, was?.inventory.chest else Tally {}, character))
  })

  tx.guard_rule("a chest only changes by a conversion, a rollback or its player's claim", holds)
}

// Whether the character's shelf has gained nothing since it was `shelf`, and their player still
// owns just as many of each item that it has lost.
fn only_claims(before: State, after: State, shelf: Tally, now: Character) -> Bool {
  now.inventory.chest.counts.all((item, count) => count <= shelf.of(item))
    and shelf.counts.all((item, count) => {
      now.inventory.chest.of(item) == count
        or after.characters.total_change(before.characters, each => {
          if each.player == now.player { each.inventory.tally().of(item) } else { 0 }
        }) == 0
    })
}

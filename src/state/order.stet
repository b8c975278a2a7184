// The order of migrations, which decides when one can start and which can be rolled back.
//
// A migration starts with its first portion, and is then the *current* one. It's *open* while it
// has anyone left to visit, to review or to roll back, and no other can start until that ends.
//
// Only the current migration can be rolled back, since a later one may have converted what an
// earlier one gave. But a migration that was rolled back and had converted nobody, such as a
// duplicate upload, is *void*. When one becomes void, the *previous* migration, which was current
// when it started, is current again. So all that started after the current one are void.
//
// Say that A converts someone, and B and then C convert nobody. Rolling back C returns to B, and
// rolling back B returns to A. Rolling back A leaves it current, so nothing before it can be
// reached.
//
// Earlier releases didn't record a `Start`. A migration that has none counts as older than all that
// have one, and there's no returning from it.
part of state

pub fn State.started_after(self, id: Str, other: Str) -> Bool {
  (@starts.get(id)?.number else 0) > (@starts.get(other)?.number else 0)
}

pub spec fn State.is_void(self, id: Text) -> Bool {
  @migrations.row(id)?.progress == :rolled_back and every character: Text {
    @receipts.row((id, character))?.outcome is not some(:converted | :approved)
  }
}

pub fn State.is_void_by_count(self, id: Str) -> Bool {
  claim result == @is_void(id)

  @migrations.read(id, migration => migration.progress is :rolled_back) == true
    and @count_of(id, :converted) == 0
    and @count_of(id, :approved) == 0
}

// The current migration has nobody left to visit, to review or to roll back.
pub spec fn State.has_none_open(self) -> Bool {
  if @current is some(current) {
    @migrations.row(current)?.progress == :rolled_back
      or (@migrations.row(current)?.progress == :visited_all
        and every character: Text { @receipts.row((current, character))?.outcome != :held })
  }
}

pub fn State.open_migration(self) -> Text? {
  claim if result is none { @has_none_open() }

  current = try @current
  if @stage_of(current) is :done | :rolled_back { none } else { copy current }
}

// A void migration passes too, so that the call that ended its rollback can be repeated.
pub fn State.is_current_or_later(self, id: Str) -> Bool {
  @current is some(current) and (id == current or @started_after(id, current))
}

pub fn State.make_current(edit self, id: Str) {
  @starts.insert(id, Start { number: @starts.size() + 1, previous: @current })
  @current = id
}

// Returns to the previous migration, if this one is void.
pub fn State.return_if_void(edit self, id: Str) {
  claim identical(self, State { ..old self, current: @current })
  claim if (old self).is_void(id) and @starts.row(id)?.previous is some(previous) {
    @current == previous
  } else {
    @current == (old self).current
  }

  claim if is_valid(old self) and (old self).current == id { is_valid(self) }

  if @is_void_by_count(id) and @starts.get(id)?.previous is some(previous) {
    @current = previous
    prove if is_valid(old self) and (old self).current == id { is_valid(self) } by {
      return_keeps_valid(old self, self, id)
    }
  }
}

proof fn return_keeps_valid(before: State, after: State, id: Text) {
  require is_valid(before), before.current == id, before.is_void(id)
  require after.current is not none, after.current == before.starts.row(id)?.previous
  require identical(after, State { ..before, current: after.current })
  claim is_valid(after)

  prove every each: Text {
    if validity.is_in_line(after, each) { validity.is_in_line(before, each) }
  }

  prove validity.returns_only_past_void(after)
  prove validity.has_retired_old_items(after)
  prove validity.gives_nothing_retired(after)
  prove validity.has_one_open(after)
  prove validity.took_retired_items_from_keepers(after)
}

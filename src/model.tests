// A plain model of the whole service, for three characters who each have one backpack slot. It
// shares no code with the server. Each step returns the error code that it's refused with, or "".

pub table Who | player: Str {
  ama         | "nadia"
  bih         | "nadia"
  che         | "yvonne"
}

pub table Kind | price: Int | limit: Int {
  old_herb     | 10         | 50
  herb         | 15         | 20
  stone        | 1          | 5
}

pub table Plan | takes: Kind | batch: Int | gives: Kind | count: Int | pays: Int | allows: Int {
  rework       | :old_herb   | 3          | :herb       | 2          | 7         | 3
  grind        | :herb       | 2          | :stone      | 29         | 12        | 4
  amends       | :old_herb   | 2          | :stone      | 20         | 11        | 0
}

// `carried` and `shelf` have a count for each Kind.
pub data Owner {
  version: Int = 0,
  coins: Int = 0,
  carried: [Int; 3] = [0; 3],
  shelf: [Int; 3] = [0; 3],
}

fn Owner.owned(self, kind: Kind) -> Int { @carried[Int(kind)] + @shelf[Int(kind)] }

fn Owner.worth(self) -> Int { @coins + Kind.all.sum(kind => @owned(kind) * kind.price) }

fn Owner.room_for(self, kind: Kind) -> Int {
  if @carried.sum() > @carried[Int(kind)] { 0 } else { kind.limit - @carried[Int(kind)] }
}

pub fn Owner.converted(self, plan: Plan) -> Owner {
  var after = Owner { ..self, version: @version + 1 }
  (after.carried[Int(plan.takes)], after.shelf[Int(plan.takes)]) = (0, 0)
  after.coins += @owned(plan.takes) % plan.batch * plan.pays
  made = @owned(plan.takes) / plan.batch * plan.count
  fitting = min(made, after.room_for(plan.gives))
  after.carried[Int(plan.gives)] += fitting
  after.shelf[Int(plan.gives)] += made - fitting
  after
}

// This is none if they have nothing to convert.
pub fn Owner.loss(self, plan: Plan) -> Int? {
  if @owned(plan.takes) == 0 { none } else { @worth() - @converted(plan).worth() }
}

pub data Studio {
  owners: [Owner; 3] = [Owner {}; 3],
  passed: [Int; 3] = [0; 3],  // how many characters each Plan has visited
  outcomes: Map<(Plan, Who), Text> = Map(),
}

fn Studio.is_retired(self, kind: Kind) -> Bool {
  Plan.all.any(plan => plan.takes == kind and @passed[Int(plan)] > 0)
}

pub fn Studio.is_held(self, plan: Plan, who: Who) -> Bool { @outcomes.get((plan, who)) == "held" }

pub fn Studio.stage(self, plan: Plan) -> Text {
  match @passed[Int(plan)] {
    0 => "draft"
    1 | 2 => "committing"
    else => if Who.all.any(who => @is_held(plan, who)) { "reviewing" } else { "done" }
  }
}

pub fn Studio.forecast(self, plan: Plan, who: Who) -> Text {
  if @outcomes.has((plan, who)) and not @is_held(plan, who) { return "settled" }
  loss = @owners[Int(who)].loss(plan)
  if (loss else 0) > plan.allows { return "loses_too_much" }
  if @is_held(plan, who) { return "still_held" }
  if loss is none { "unaffected" } else { "allowed" }
}

pub fn Studio.open_plan(self) -> Plan? {
  Plan.all.first_where(plan => @stage(plan) is "committing" | "reviewing")
}

pub fn Studio.is_out_of_date(self, plan: Plan) -> Bool {
  @stage(plan) == "draft" and @is_retired(plan.gives)
}

pub fn Studio.save(edit self, who: Who, kind: Kind, count: Int) -> Text {
  if count > kind.limit { return "over_stack_limit" }
  if @is_retired(kind) and count > @owners[Int(who)].carried[Int(kind)] { return "retired_item" }

  edit owner = @owners[Int(who)]
  owner.carried = [0; 3]
  owner.carried[Int(kind)] = count
  owner.version += 1
  ""
}

pub fn Studio.take_from(edit self, shelf: Who, who: Who, kind: Kind, count: Int) -> Text {
  if shelf.player != who.player { return "no_such_shelf" }
  if count > @owners[Int(shelf)].shelf[Int(kind)] { return "not_in_chest" }
  if count > @owners[Int(who)].room_for(kind) { return "no_room" }
  if shelf != who and @is_retired(kind) { return "retired_item" }

  @owners[Int(shelf)].shelf[Int(kind)] -= count
  @owners[Int(who)].carried[Int(kind)] += count
  @owners[Int(who)].version += 1
  if shelf != who { @owners[Int(shelf)].version += 1 }
  ""
}

pub fn Studio.commit(edit self, plan: Plan, size: Int) -> Text {
  if @stage(plan) == "draft" and @open_plan() is not none { return "migration_open" }
  if @is_out_of_date(plan) { return "retired_item" }

  from = @passed[Int(plan)]
  for who in Who.all[from..].first_items(size) {
    @passed[Int(plan)] += 1
    loss = @owners[Int(who)].loss(plan) else continue
    if loss <= plan.allows { @owners[Int(who)] = @owners[Int(who)].converted(plan) }
    @outcomes[(plan, who)] = if loss <= plan.allows { "converted" } else { "held" }
  }

  ""
}

// With no `accepted` loss, the character keeps their items.
pub fn Studio.review(edit self, plan: Plan, who: Who, accepted: Int?) -> Text {
  if not @outcomes.has((plan, who)) { return "not_found" }
  if not @is_held(plan, who) { return "not_held" }

  @outcomes[(plan, who)] = match (accepted, @owners[Int(who)].loss(plan)) {
    (none, _) => "kept"
    (some(_), none) => "nothing_left"
    (some(most), some(loss)) => {
      if loss > most { return "loses_too_much" }
      @owners[Int(who)] = @owners[Int(who)].converted(plan)
      "approved"
    }
  }

  ""
}

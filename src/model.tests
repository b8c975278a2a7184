// A plain model of the whole service, for three characters who each have one backpack slot. It
// shares no code with the server. Each step returns the error code that it's refused with, or "".

pub table Who | player: Str {
  ama         | "nadia"
  bih         | "nadia"
  che         | "yvonne"
}

pub table Kind | price: Int | limit: Int {
  old_herb     | 10         | 50
  herb         | 15         | 20
  stone        | 1          | 5
}

pub table Plan | takes: Kind | batch: Int | gives: Kind | count: Int | pays: Int | allows: Int {
  rework       | :old_herb   | 3          | :herb       | 2          | 7         | 3
  grind        | :herb       | 2          | :stone      | 29         | 12        | 4
  amends       | :old_herb   | 2          | :stone      | 20         | 11        | 0
  second_copy  | :old_herb   | 3          | :herb       | 2          | 7         | 3
  third_copy   | :old_herb   | 3          | :herb       | 2          | 7         | 3
}

// `carried` and `shelf` have a count for each Kind.
pub data Owner {
  version: Int = 0,
  coins: Int = 0,
  carried: [Int; 3] = [0; 3],
  shelf: [Int; 3] = [0; 3],
}

fn Owner.owned(self, kind: Kind) -> Int { @carried[Int(kind)] + @shelf[Int(kind)] }

fn Owner.worth(self) -> Int { @coins + Kind.all.sum(kind => @owned(kind) * kind.price) }

fn Owner.room_for(self, kind: Kind) -> Int {
  if @carried.sum() > @carried[Int(kind)] { 0 } else { kind.limit - @carried[Int(kind)] }
}

pub fn Owner.converted(self, plan: Plan) -> Owner {
  var after = Owner { ..self, version: @version + 1 }
  (after.carried[Int(plan.takes)], after.shelf[Int(plan.takes)]) = (0, 0)
  after.coins += @owned(plan.takes) % plan.batch * plan.pays
  made = @owned(plan.takes) / plan.batch * plan.count
  fitting = min(made, after.room_for(plan.gives))
  after.carried[Int(plan.gives)] += fitting
  after.shelf[Int(plan.gives)] += made - fitting
  after
}

// This is none if they have nothing to convert.
pub fn Owner.loss(self, plan: Plan) -> Int? {
  if @owned(plan.takes) == 0 { none } else { @worth() - @converted(plan).worth() }
}

// This is none unless they still own all that they were given for what they had `before`.
fn Owner.reversed(self, plan: Plan, before: Owner, extra: Int) -> Owner? {
  old_count = before.owned(plan.takes)
  (made, paid) = (old_count / plan.batch * plan.count, old_count % plan.batch * plan.pays + extra)
  if @owned(plan.gives) < made or @coins < paid { return none }

  var after = Owner { ..self, version: @version + 1, coins: @coins - paid }
  from_shelf = min(made, @shelf[Int(plan.gives)])
  after.shelf[Int(plan.gives)] -= from_shelf
  after.carried[Int(plan.gives)] -= made - from_shelf
  fitting = min(old_count, after.room_for(plan.takes))
  after.carried[Int(plan.takes)] += fitting
  after.shelf[Int(plan.takes)] += old_count - fitting
  after
}

pub data Studio {
  owners: [Owner; 3] = [Owner {}; 3],
  passed: [Int; 5] = [0; 5],  // how many characters each Plan has visited
  outcomes: Map<(Plan, Who), Text> = Map(),
  before: Map<(Plan, Who), Owner> = Map(),  // for each conversion
  extras: Map<(Plan, Who), Int> = Map(),    // for each approval that paid any
  started: List<Plan> = [],                 // in order
  rollback_begun: Set<Plan> = Set(),
  rollbacks: Map<(Plan, Who), Text> = Map(),
}

fn Studio.is_retired(self, kind: Kind) -> Bool {
  Plan.all.any(
    plan => plan.takes == kind and @passed[Int(plan)] > 0 and not @rollback_begun.has(plan)
  )
}

pub fn Studio.is_held(self, plan: Plan, who: Who) -> Bool { @outcomes.get((plan, who)) == "held" }

pub fn Studio.stage(self, plan: Plan) -> Text {
  if @rollback_begun.has(plan) {
    return if @left_to_undo(plan).is_empty() { "rolled_back" } else { "rolling_back" }
  }

  match @passed[Int(plan)] {
    0 => "draft"
    1 | 2 => "committing"
    else => if Who.all.any(who => @is_held(plan, who)) { "reviewing" } else { "done" }
  }
}

pub fn Studio.forecast(self, plan: Plan, who: Who) -> Text {
  if @outcomes.has((plan, who)) and not @is_held(plan, who) { return "settled" }
  loss = @owners[Int(who)].loss(plan)
  if (loss else 0) > plan.allows { return "loses_too_much" }
  if @is_held(plan, who) { return "still_held" }
  if loss is none { "unaffected" } else { "allowed" }
}

pub fn Studio.open_plan(self) -> Plan? {
  Plan.all.first_where(plan => @stage(plan) is "committing" | "reviewing" | "rolling_back")
}

// Why the plan can't be tried, or "".
pub fn Studio.trial_refusal(self, plan: Plan) -> Text {
  if @rollback_begun.has(plan) { return "rolled_back" }
  if @stage(plan) == "draft" and @is_retired(plan.gives) { "retired_item" } else { "" }
}

pub fn Studio.save(edit self, who: Who, kind: Kind, count: Int) -> Text {
  if count > kind.limit { return "over_stack_limit" }
  if @is_retired(kind) and count > @owners[Int(who)].carried[Int(kind)] { return "retired_item" }

  edit owner = @owners[Int(who)]
  owner.carried = [0; 3]
  owner.carried[Int(kind)] = count
  owner.version += 1
  ""
}

pub fn Studio.take_from(edit self, shelf: Who, who: Who, kind: Kind, count: Int) -> Text {
  if shelf.player != who.player { return "no_such_shelf" }
  if count > @owners[Int(shelf)].shelf[Int(kind)] { return "not_in_chest" }
  if count > @owners[Int(who)].room_for(kind) { return "no_room" }
  if shelf != who and @is_retired(kind) { return "retired_item" }

  @owners[Int(shelf)].shelf[Int(kind)] -= count
  @owners[Int(who)].carried[Int(kind)] += count
  @owners[Int(who)].version += 1
  if shelf != who { @owners[Int(shelf)].version += 1 }
  ""
}

pub fn Studio.commit(edit self, plan: Plan, size: Int) -> Text {
  if @stage(plan) == "draft" and @open_plan() is not none { return "migration_open" }
  if @trial_refusal(plan) != "" { return @trial_refusal(plan) }
  if @stage(plan) == "draft" { @started.push(plan) }

  from = @passed[Int(plan)]
  for who in Who.all[from..].first_items(size) {
    @passed[Int(plan)] += 1
    loss = @owners[Int(who)].loss(plan) else continue
    if loss <= plan.allows { @convert(plan, who) }
    @outcomes[(plan, who)] = if loss <= plan.allows { "converted" } else { "held" }
  }

  ""
}

fn Studio.convert(edit self, plan: Plan, who: Who) {
  @before[(plan, who)] = @owners[Int(who)]
  @owners[Int(who)] = @owners[Int(who)].converted(plan)
}

// With no `accepted` loss, the character keeps their items.
pub fn Studio.review(edit self, plan: Plan, who: Who, accepted: Int?, offered: Int = 0) -> Text {
  if @rollback_begun.has(plan) { return "rolled_back" }
  if not @outcomes.has((plan, who)) { return "not_found" }
  if not @is_held(plan, who) { return "not_held" }

  @outcomes[(plan, who)] = match (accepted, @owners[Int(who)].loss(plan)) {
    (none, _) => "kept"
    (some(_), none) => "nothing_left"
    (some(most), some(loss)) => {
      var extra = 0
      while extra < offered and extra < loss { extra += 1 }
      if loss - extra > most { return "loses_too_much" }
      @convert(plan, who)
      @owners[Int(who)].coins += extra
      if extra > 0 { @extras[(plan, who)] = extra }
      "approved"
    }
  }

  ""
}

fn Studio.left_to_undo(self, plan: Plan) -> List<Who> {
  Who.all.filter(who => @outcomes.has((plan, who)) and not @rollbacks.has((plan, who)))
}

fn Studio.has_converted(self, plan: Plan) -> Bool {
  Who.all.any(who => @outcomes.get((plan, who)) is some("converted" | "approved"))
}

// Returns the counts of restored, reversed, stands and untouched, or none if it's refused.
pub fn Studio.roll_back(edit self, plan: Plan, size: Int) -> List<Int>? {
  place = try @started.find(plan)
  for later in @started[place + 1..] {
    if @stage(later) != "rolled_back" or @has_converted(later) { return none }
  }

  @rollback_begun.add(plan)

  var results = List<Text>()
  left = @left_to_undo(plan)
  for who in left.first_items(size) {
    rollback = @undo(plan, who)
    results.push(rollback)
    @rollbacks[(plan, who)] = rollback
  }

  ["restored", "reversed", "stands", "untouched"].map(name => results.count(each => each == name))
}

fn Studio.undo(edit self, plan: Plan, who: Who) -> Text {
  before = @before.get((plan, who)) else return "untouched"
  now = @owners[Int(who)]
  if now.version == before.version + 1 {
    @owners[Int(who)] = Owner { ..before, version: now.version + 1 }
    return "restored"
  }

  extra = @extras.get((plan, who)) else 0
  @owners[Int(who)] = now.reversed(plan, before, extra) else return "stands"
  "reversed"
}

// How much one call of a commit or of a rollback may do.
import json { Json }
import ./decision { Decision }
import ./inventory { Inventory, count_stacks, max_stacks, stacks_in }
import ./state { Character, Original, Receipt, State }
import ./verdict { Verdict }

pub type PortionSize = Int where 1 <= it <= 1_000
pub data NextPortion is Json { size: PortionSize = 200 }

// Other writers wait for a portion, so one ends early once it has read or made about this many
// stacks.
pub const max_portion_work = 10_000

// A result that was too rich has been thrown away, and may have been this large.
const work_if_too_rich = max_stacks

fn work_in(inventory: Inventory) -> Int {
  count_stacks(inventory.backpack) + inventory.worn.size + inventory.chest.counts.size
}

// One stack can become a thousand, so this counts the larger of the inventory and its conversion.
pub fn work_to_convert(before: Inventory, judged: Verdict) -> Int {
  max(work_in(before), match judged {
    :unaffected => 0
    :allowed(change) | :loses_too_much(change) => work_in(change.after)
    :too_rich => work_if_too_rich
  })
}

// The largest thing that was read or made. A character may have sold all that they had, and their
// original and their receipt be as large as ever.
pub fn work_to_roll_back(
  receipt: Receipt,
  character: Character,
  original: Original?,
  decision: Decision,
) -> Int {
  var work = work_in(character.inventory)
  if original is some(kept) { work = max(work, work_in(kept.inventory)) }
  if decision.after() is some(after) { work = max(work, work_in(after)) }
  if receipt.report is some(report) {
    work = max(work, max(report.exchanges.size, max(report.to_chest.size, report.unequipped.size)))
  }

  if decision is :reversal(:too_rich) { max(work, work_if_too_rich) } else { work }
}

// How many stacks these characters carry between them.
pub spec fn stacks_of(state: State, ids: [Text]) -> Int {
  ids.sum(id => if state.characters.row(id) is some(each) {
    stacks_in(each.inventory.backpack)
  } else {
    0
  })
}

// Chooses the order in which the groups are counted. Any order gives the same answer, but each set
// that's open (started and not finished) can double the work, so a poor order could take days.
//
// This is a beam search, in which each move finishes one winning set.
import bitset { BitSet }
import ./cards { WinningSet }
import ./groups { Group }

// A wider beam did little better on a dozen real tickets.
const beam_width = 20

// When this many plans have one length, those outside the beam are dropped. They could never get
// back into it, since later plans only add to their rivals.
const max_waiting = 10 * beam_width

// A group that some set needs, in the form that's quickest for the search.
type Needed { numbers: BitSet, needed_by: BitSet }

// The start of an order, as positions in the list of needed groups.
type Plan {
  order: List<Size> = [],
  decided: BitSet = BitSet.new(),
  open: BitSet = BitSet.new(),
  work: F64 = 0.0,
}

pub fn cheap_order(groups: [Group], sets: [WinningSet]) -> List<Group> {
  // The search grows with the number of sets, and --memory doesn't cover it. The limit is written
  // out, so that the callers' proofs fail if `max_sets` is raised.
  proved require sets.size <= 6500
  claim is_permutation(result, groups)

  needed = groups
    .map(group => Needed {
      numbers: BitSet.of(group.numbers),
      needed_by: group.needed_by.to_bit_set(),
    })
    .filter(group => not group.needed_by.is_empty())
  order = best_plan(needed, sets).order

  // The numbers that nobody needs cost least at the end, when few partial draws are left.
  groups.sorted_by(
    group => order.find_where(at => needed[at].numbers.has(group.numbers[0])) else order.size
  )
}

fn best_plan(needed: [Needed], sets: [WinningSet]) -> Plan {
  // Only plans of the same length are compared.
  var by_length = List.filled_by(needed.size + 1, _ => List<Plan>())
  by_length[0].push(Plan {})
  for length in 0..needed.size {
    // However many sets there are, the search holds only a few plans of each length. The limit is
    // written out, so that this proof fails if `max_waiting` is raised.
    invariant every plans in by_length { plans.size <= 200 }

    for plan in most_promising(replace(edit by_length[length], [])) {
      for position, set in sets {
        if plan.decided.has_all(set.numbers) { continue }
        longer = plan.finishing(position, needed, sets)
        edit waiting = by_length[longer.order.size]
        if waiting.size == max_waiting { waiting = most_promising(replace(edit waiting, [])) }
        waiting.push(longer)
      }
    }
  }

  by_length[needed.size].min_by(plan => plan.work) else panic("every plan can be finished")
}

fn Plan.step_work(self) -> F64 { F64(2).powi(@open.count()) }

// A plan is judged by its work so far, and by a few more steps like its last.
fn most_promising(take plans: List<Plan>) -> List<Plan> {
  claim result.size <= beam_width

  plans.sort_by(plan => plan.work + 4.0 * plan.step_work())
  var seen = Set<List<u64>>()
  plans.retain(plan => seen.size < beam_width and seen.add(plan.decided.key()))
  plans
}

// Adds the groups that a set still needs, starting with those that open the fewest others.
fn Plan.finishing(take self, wanted: Size, groups: [Needed], sets: [WinningSet]) -> Plan {
  var missing = List<Size>()
  for at, group in groups {
    if group.needed_by.has(wanted) and not @decided.has_any(group.numbers) { missing.push(at) }
  }

  while missing.find_min_by(at => @sets_opened_by(groups[at])) is some(best) {
    at = missing.remove(best)
    @add(at, groups[at], sets)
  }

  self
}

fn Plan.sets_opened_by(self, group: Needed) -> Int {
  group.needed_by.count() - group.needed_by.count_shared(@open)
}

fn Plan.add(edit self, at: Size, group: Needed, sets: [WinningSet]) {
  @order.push(at)
  @decided.add_all(group.numbers)
  for set in group.needed_by.iter() {
    if @decided.has_all(sets[set].numbers) { @open.remove(set) } else { @open.add(set) }
  }

  @work += @step_work()
}

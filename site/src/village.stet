// The secret web of debts, and the clerk who counts it.
import ./sticks { Group, Population, Stick, doorway }

pub data Village { population: Population, sticks: List<Stick> }
  where sticks.all(stick => stick.debtor < population and stick.creditor < population)

// The clerk's answer when `porch` has gone outside and everyone else is in the tavern.
pub fn Village.count_across(self, porch: Group) -> Int {
  claim result == @sticks.count(stick => porch.has(stick.debtor) != porch.has(stick.creditor))

  doorway(porch, @population).count(@sticks)
}

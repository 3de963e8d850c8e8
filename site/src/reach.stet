// Searches all the groups in a village for those whose totals the leads can reach.
//
// There are up to 30,000 of them, which is too many to solve for. So each open pair gets a number,
// chosen at random except that every lead's pairs add up to zero. Any total that can be made from
// leads then adds up to zero as well, and others almost never do.
import random
import ./algebra { Basis, is_zero }
import ./leads { Lead, vector }
import ./sticks { Group, Pair, Span, max_villagers }

// A villager's open pairs: who they're with, and each one's number.
data Ties { partners: Group = Group {}, numbers: [F64; max_villagers] = [0.0; max_villagers] }

// Single pairs are the best that could be found, so if there are any, it gives only those.
pub fn reachable_spans(known: [Lead], open: [Pair]) -> List<Span> {
  ties = number_pairs(known, open)
  settled = open.filter(pair => is_zero(ties[pair.first].numbers[pair.second]))
  if not settled.is_empty() { return settled.map(pair => pair.span()) }

  everyone = Group.of(open.flat_map(pair => [pair.first, pair.second]))
  var found = List<Span>()
  for one in subgroups(everyone) { search_from(one, ties, edit found) }
  found
}

fn number_pairs(known: [Lead], open: [Pair]) -> List<Ties> {
  var basis = Basis(known.size), rng = random.new(1)
  for at, lead in known { basis.add(at, vector(lead.span, open)) }
  numbers = basis.remainder(open.map(_ => rng.float()))

  var ties = List.filled(max_villagers, Ties {})
  for at, pair in open {
    for (a, b) in [(pair.first, pair.second), (pair.second, pair.first)] {
      ties[a].partners = ties[a].partners.toggled(b)
      ties[a].numbers[b] = numbers[at]
    }
  }

  ties
}

// Tries the dealings within `one`, and between it and each group of its partners.
fn search_from(one: Group, ties: [Ties], edit found: List<Span>) {
  var partners = Group {}, pull = [0.0; max_villagers]
  for member in one.members() {
    partners = partners.with_all(ties[member].partners)
    for other, number in ties[member].numbers { pull[other] += number }
  }

  for other in subgroups(partners.without(one)).filter(other => other.bits > one.bits) + [one] {
    var sum = 0.0
    for villager in 0..max_villagers {
      if other.has(villager) { sum += pull[villager] }
    }

    span = Span { one, other }
    if is_zero(sum) and has_no_bystander(span, ties) { found.push(span) }
  }
}

// Someone with no open pair in a span only makes it longer to read.
fn has_no_bystander(span: Span, ties: [Ties]) -> Bool {
  span.one.members()
    .all(member => ties[member].partners.without(span.other) != ties[member].partners)
}

// Every group that can be picked from this one, apart from the empty one.
fn subgroups(group: Group) -> List<Group> {
  var found = List<Group>(), bits = group.bits
  while bits != 0 {
    found.push(Group { bits })
    bits = (bits - 1) & group.bits
  }

  found
}

// Villagers' names, each in the color of their coat.
import ./cast { initial_of, name_of, person }
import ./sticks { Group, Span }

// A larger group is shown by its initials, so that it fits on a line.
pub view Names(group: Group, max_spelled: Int = 3) {
  <span class="names">
    for villager in group.members() {
      <span class="name" style.background-color={person(villager).coat}>
        if group.size() <= max_spelled {
          {name_of(villager)}
        } else {
          <span aria-hidden="true" data-tip={name_of(villager)}>{initial_of(villager)}</span>
          <span class="sr-only">{name_of(villager)}</span>
        }
      </span>
      " "
    }
  </span>
}

// Says which sticks a span takes in, with its smaller side first.
pub view SpanNames(span: Span) {
  live (few, many) = if span.other.size() < span.one.size() {
    (span.other, span.one)
  } else {
    (span.one, span.other)
  }

  if span.is_within_a_group() {
    "among " <Names group={span.one}/>
  } else {
    "between " <Names group={@few}/> "and " <Names group={@many}/>
  }
}

// Keeps events in groups by the low bits of their numbers. If a counter has at least that many
// bits, every event that it could mean is in one group.

part of builder

// What's kept for an event, which is its draft or just its number.
trait Numbered { number(self) -> u64 }

Draft is Numbered {
  fn number(self) -> u64 { @event }
}

u64 is Numbered {
  fn number(self) -> u64 { self }
}

type Groups<Item: Numbered + Owned> { bits: CounterBits, by_ending: Map<u64, List<Item>> = Map() }
  // An empty group isn't kept, or a long run would fill memory with them.
  claim every _, group in @by_ending { not group.is_empty() }
  claim every ending, group in @by_ending {
    every at, item in group {
      low_bits(item.number(), @bits) == ending
        and every earlier in 0..at { group[earlier].number() < item.number() }
    }
  }

spec fn Groups.find(self, event: u64) -> Item? {
  (try @by_ending.get(low_bits(event, @bits))).first_where(item => item.number() == event)
}

spec fn Groups.has(self, event: u64) -> Bool {
  @by_ending.get(low_bits(event, @bits)) is some(group)
    and any item in group { item.number() == event }
}

// Returns the events whose numbers end as this number or counter does, oldest first.
fn Groups.ending_like(self, number: u64) -> edit List<Item>? {
  @by_ending.get(low_bits(number, @bits))
}

fn Groups.push(edit self, take item: Item) {
  proved require every other: u64 {
    if @has(other) { other < item.number() }
  }

  claim @bits == old @bits
  claim every other: u64 {
    @has(other) == ((old self).has(other) or other == (old item).number())
  }

  @by_ending.get_or_insert(low_bits(item.number(), @bits), []).push(item)
}

fn Groups.remove(edit self, event: u64) -> Item? {
  claim @bits == old @bits
  claim every other: u64 { @has(other) == ((old self).has(other) and other != event) }

  ending = low_bits(event, @bits)
  edit group = @by_ending.get(ending) else return none
  at = count_before(group, event)
  if group.get(at)?.number() != event { return none }

  item = group.remove(at)
  if group.is_empty() { _ = @by_ending.swap_remove(ending) }
  item
}

// Returns how many of these events are older than one, which is its position if it's among them.
fn count_before<Item: Numbered>(items: [Item], event: u64) -> Size {
  proved require every later in 0..items.size {
    every earlier in 0..later { items[earlier].number() < items[later].number() }
  }

  claim result <= items.size
  claim every at, item in items { (item.number() < event) == (at < result) }

  items.partition_point(item => item.number() < event)
}

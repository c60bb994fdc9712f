// Keeps the open members of all the workers, and reuses the memory of those that have closed.
//
// Unlike an IdMap, it links its vacant slots to each other, so a removal never has to grow a list.
import ./member { Member }

// A slot's generation counts the members that have been removed from it.
pub type Key { slot: Size, generation: Int }
Key is Equal

// A vacant slot has the position of the next vacant one.
type Content = open(Member) | vacant(Size?)
type Slot { generation: Int = 0, content: Content = :vacant(none) }

pub type Roster { slots: List<Slot>, first_vacant: Size? }

pub fn Roster.new() -> Roster { Roster { slots: [], first_vacant: none } }

pub fn Roster.add(edit self, take member: Member) -> Key {
  claim (old self).get(result) is none and identical(@get(result), some(old member))
  claim @keeps_all_but(result, old self)

  position = @first_vacant else @slots.size
  if position == @slots.size { @slots.push(Slot {}) }
  edit slot = @slots.get(position) else panic("only slots are linked")
  :vacant(next) =
    replace(edit slot.content, :open(member)) else panic("only vacant slots are linked")
  @first_vacant = next
  Key { slot: position, generation: slot.generation }
}

pub fn Roster.get(self, key: Key) -> edit Member? {
  edit slot = try @slots.get(key.slot)
  if slot.generation == key.generation and edit slot.content is :open(member) {
    member
  } else {
    none
  }
}

pub fn Roster.remove(edit self, key: Key) {
  require @get(key) is not none

  claim @has_expired(key)
  claim @keeps_all_but(key, old self)

  edit slot = @slots[key.slot]
  slot.generation += 1
  slot.content = :vacant(@first_vacant)
  @first_vacant = key.slot
}

// Whether a key's member has been removed, so that it finds nothing.
pub spec fn Roster.has_expired(self, key: Key) -> Bool {
  key.slot < @slots.size and key.generation < @slots[key.slot].generation
}

pub spec fn Roster.revives_nothing(self, before: Roster) -> Bool {
  every key: Key {
    if before.has_expired(key) { @has_expired(key) }
  }
}

spec fn Roster.keeps_all_but(self, changed: Key, before: Roster) -> Bool {
  @revives_nothing(before)
    and every key: Key { key == changed or identical(@get(key), before.get(key)) }
}

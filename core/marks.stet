// Who has which mode on each resource. A lock leaves one mark on its resource, and one on each of
// that resource's ancestors.

import sorted { SortedMap }
import ./modes { Mode }
import ./resources { Resource }

// When a transaction first started, so a lower number is older. No two transactions have the same
// age, which is why everything in this folder can name a transaction by it.
pub type Age = Int

// How many marks each transaction has. One with none is left out.
type Owners = SortedMap<Age, Int>

// There is a map for each mode, since a check only looks at the modes that it conflicts with.
pub type Marks { by_mode: [Map<Resource, Owners>; 4] }
  claim every marked in @by_mode {
    every _, owners in marked { is_tidy(owners) }
  }

pub fn Marks.new() -> Marks {
  claim every node: Resource, mode: Mode, owner: Age { result.count(node, mode, owner) == 0 }

  Marks { by_mode: [Map(), Map(), Map(), Map()] }
}

pub fn Marks.count(self, resource: [Text], mode: Mode, owner: Age) -> Int {
  claim result >= 0

  owners = @by_mode[Int(mode)].get(resource) else return 0
  owners.get(owner) else 0
}

pub fn Marks.add(edit self, resource: [Text], mode: Mode, owner: Age) {
  proved require @count(resource, mode, owner) < Int.max_value()
  claim every node: Resource, kind: Mode, who: Age {
    @count(node, kind, who)
      == (old self).count(node, kind, who) + Int(node == resource and kind == mode and who == owner)
  }

  edit owners = @by_mode[Int(mode)].get_or_insert(resource, SortedMap.new())
  _ = owners.put(owner, (owners.get(owner) else 0) + 1)
}

pub fn Marks.remove(edit self, resource: [Text], mode: Mode, owner: Age) {
  proved require @count(resource, mode, owner) > 0
  claim every node: Resource, kind: Mode, who: Age {
    @count(node, kind, who)
      == (old self).count(node, kind, who) - Int(node == resource and kind == mode and who == owner)
  }

  edit marked = @by_mode[Int(mode)]
  edit owners = marked.get(resource) else never
  count = owners.get(owner) else never
  if count > 1 { _ = owners.put(owner, count - 1) } else { _ = owners.remove(owner) }
  if owners.is_empty() { marked.swap_remove(resource) }
}

// Returns the youngest transaction with this mark, other than `except`, that is older than the
// limit if there is one.
pub fn Marks.youngest(self, resource: [Text], mode: Mode, except: Age, older_than: Age?) -> Age? {
  claim if result is some(found) {
    found != except and is_within(found, older_than) and @count(resource, mode, found) > 0
  }

  claim every who: Age {
    if who != except and is_within(who, older_than) and @count(resource, mode, who) > 0 {
      result is some(found) and who <= found
    }
  }

  owners = try @by_mode[Int(mode)].get(resource)
  found = try youngest_of(owners, older_than)
  if found == except { youngest_of(owners, except) } else { found }
}

// Returns the oldest transaction with this mark.
pub fn Marks.oldest(self, resource: [Text], mode: Mode) -> Age? {
  claim if result is some(found) { @count(resource, mode, found) > 0 }
  claim every who: Age {
    if @count(resource, mode, who) > 0 { result is some(found) and found <= who }
  }

  (try @by_mode[Int(mode)].get(resource)).first()?.key
}

fn youngest_of(owners: Owners, older_than: Age?) -> Age? {
  proved require owners.is_valid()
  claim if result is some(found) { is_within(found, older_than) and owners.has(found) }
  claim every who: Age {
    if is_within(who, older_than) and owners.has(who) { result is some(found) and who <= found }
  }

  limit = older_than else return owners.last()?.key
  var older = owners.iter().less_than(limit).descending()
  older.next()?.key
}

pub spec fn is_within(age: Age, older_than: Age?) -> Bool {
  if older_than is some(limit) { age < limit } else { true }
}

spec fn is_tidy(owners: Owners) -> Bool {
  owners.is_valid() and every entry in owners.entries() { entry.value > 0 }
}

// Who has which mode on each resource. A lock leaves one mark on its resource, and one on each of
// that resource's ancestors.

import sorted { SortedMap }
import ./modes { Mode }
import ./resources { Resource }

// When a transaction first started, so a lower number is older. No two transactions have the same
// age, which is why everything in this folder can name a transaction by it.
pub type Age = Int

// How many marks each transaction has. One with none is left out.
type Owners = SortedMap<Age, Int>

// There is a map for each mode, since a check only looks at the modes that it conflicts with.
pub type Marks { by_mode: [Map<Resource, Owners>; 4] }

pub fn Marks.new() -> Marks { Marks { by_mode: [Map(), Map(), Map(), Map()] } }

pub fn Marks.count(self, resource: [Text], mode: Mode, owner: Age) -> Int {
  owners = @by_mode[Int(mode)].get(resource) else return 0
  owners.get(owner) else 0
}

pub fn Marks.add(edit self, resource: [Text], mode: Mode, owner: Age) {
  edit owners = @by_mode[Int(mode)].get_or_insert(resource, SortedMap.new())
  _ = owners.put(owner, (owners.get(owner) else 0) + 1)
}

pub fn Marks.remove(edit self, resource: [Text], mode: Mode, owner: Age) {
  edit marked = @by_mode[Int(mode)]
  edit owners = marked.get(resource) else panic("only a mark that was added is removed")
  count = owners.get(owner) else panic("only a mark that was added is removed")
  if count > 1 { _ = owners.put(owner, count - 1) } else { _ = owners.remove(owner) }
  if owners.is_empty() { marked.swap_remove(resource) }
}

// Returns the youngest transaction with this mark, other than `except`, that is older than the
// limit if there is one.
pub fn Marks.youngest(self, resource: [Text], mode: Mode, except: Age, older_than: Age?) -> Age? {
  owners = try @by_mode[Int(mode)].get(resource)
  found = try youngest_of(owners, older_than)
  if found == except { youngest_of(owners, except) } else { found }
}

fn youngest_of(owners: Owners, older_than: Age?) -> Age? {
  limit = older_than else return owners.last()?.key
  var older = owners.iter().less_than(limit).descending()
  older.next()?.key
}

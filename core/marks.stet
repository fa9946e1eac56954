// Who has which mode on each resource. A lock leaves one mark on its resource, and one on each of
// that resource's ancestors.
//
// The marks that get set aside are a wounded holder's. It may be slow to abort, and until then each
// request that looks for holders to wound would step over it again, which takes quadratic time if
// there are many of both. So that search passes `skips_aside`. No other may, since the wounded are
// still in everyone's way.

import sorted { SortedMap }
import ./modes { Mode }
import ./resources { Resource }

// A transaction's rank, where a lower number is older. No two transactions have the same age, which
// is why everything in this folder can name a transaction by it.
pub type Age = Int

// How many marks each transaction has. One with none is left out.
type Counts = SortedMap<Age, Int>

// The marks that are aside are kept apart, so that a search can skip all of them at no cost.
data Owners { active: Counts = SortedMap.new(), aside: Counts = SortedMap.new() }

// There is a map for each mode, since a check only looks at the modes that it conflicts with.
pub type Marks { by_mode: [Map<Resource, Owners>; 4] }
  claim every marked in @by_mode {
    every _, owners in marked {
      is_tidy(owners.active)
        and is_tidy(owners.aside)
        and every who: Age { not (owners.active.has(who) and owners.aside.has(who)) }
    }
  }

pub fn Marks.new() -> Marks {
  claim every node: Resource, mode: Mode, owner: Age {
    result.count(node, mode, owner) == 0 and not result.is_aside(node, mode, owner)
  }

  Marks { by_mode: [Map(), Map(), Map(), Map()] }
}

pub fn Marks.is_empty(self) -> Bool { @by_mode.all(marked => marked.is_empty()) }

pub fn Marks.count(self, resource: [Text], mode: Mode, owner: Age) -> Int {
  claim result >= 0
  claim if @is_aside(resource, mode, owner) { result > 0 }

  owners = @by_mode[Int(mode)].get(resource) else return 0
  owners.aside.get(owner) else owners.active.get(owner) else 0
}

pub fn Marks.add(edit self, resource: [Text], mode: Mode, owner: Age) {
  proved require @count(resource, mode, owner) < Int.max_value()
  claim every node: Resource, kind: Mode, who: Age {
    @count(node, kind, who)
      == (old self).count(node, kind, who) + Int(node == resource and kind == mode and who == owner)
  }

  claim @sets_no_more_aside(old self)

  edit owners = @by_mode[Int(mode)].get_or_insert(resource, Owners {})
  edit counts = if owners.aside.has(owner) { owners.aside } else { owners.active }
  _ = counts.put(owner, (counts.get(owner) else 0) + 1)
}

pub fn Marks.remove(edit self, resource: [Text], mode: Mode, owner: Age) {
  proved require @count(resource, mode, owner) > 0
  claim every node: Resource, kind: Mode, who: Age {
    @count(node, kind, who)
      == (old self).count(node, kind, who) - Int(node == resource and kind == mode and who == owner)
  }

  claim @sets_no_more_aside(old self)

  edit marked = @by_mode[Int(mode)]
  edit owners = marked.get(resource) else never
  edit counts = if owners.aside.has(owner) { owners.aside } else { owners.active }
  count = counts.get(owner) else never
  if count > 1 { _ = counts.put(owner, count - 1) } else { _ = counts.remove(owner) }
  if owners.active.is_empty() and owners.aside.is_empty() { marked.swap_remove(resource) }
}

// Sets a transaction's marks of one mode on a resource aside, if it has any, until they have gone.
pub fn Marks.set_aside(edit self, resource: [Text], mode: Mode, owner: Age) {
  claim every node: Resource, kind: Mode, who: Age {
    @count(node, kind, who) == (old self).count(node, kind, who)
  }

  claim every node: Resource, kind: Mode, who: Age {
    @is_aside(node, kind, who)
      == if node == resource and kind == mode and who == owner {
        @count(node, kind, who) > 0
      } else {
        (old self).is_aside(node, kind, who)
      }
  }

  edit owners = @by_mode[Int(mode)].get(resource) else return
  count = owners.active.remove(owner) else return
  _ = owners.aside.put(owner, count)
}

// Returns the youngest transaction with this mark, other than `except`, that is older than the
// limit if there is one. With `skips_aside`, it leaves out the wounded whose mark is aside.
pub fn Marks.youngest(
  self,
  resource: [Text],
  mode: Mode,
  except: Age,
  older_than: Age?,
  skips_aside: Bool = false,
) -> Age? {
  claim if result is some(found) {
    found != except
      and is_within(found, older_than)
      and @count(resource, mode, found) > 0
      and not (skips_aside and @is_aside(resource, mode, found))
  }

  claim every who: Age {
    if who != except
        and is_within(who, older_than)
        and @count(resource, mode, who) > 0
        and not (skips_aside and @is_aside(resource, mode, who)) {
      result is some(found) and who <= found
    }
  }

  owners = try @by_mode[Int(mode)].get(resource)
  active = youngest_other(owners.active, except, older_than)
  if skips_aside { return active }
  aside = youngest_other(owners.aside, except, older_than) else return active
  max(aside, active else aside)
}

// Returns the oldest transaction with this mark.
pub fn Marks.oldest(self, resource: [Text], mode: Mode) -> Age? {
  claim if result is some(found) { @count(resource, mode, found) > 0 }
  claim every who: Age {
    if @count(resource, mode, who) > 0 { result is some(found) and found <= who }
  }

  owners = try @by_mode[Int(mode)].get(resource)
  active = owners.active.first()?.key
  aside = owners.aside.first()?.key else return active
  min(aside, active else aside)
}

fn youngest_other(counts: Counts, except: Age, older_than: Age?) -> Age? {
  proved require counts.is_valid()
  claim if result is some(found) {
    found != except and is_within(found, older_than) and counts.has(found)
  }

  claim every who: Age {
    if who != except and is_within(who, older_than) and counts.has(who) {
      result is some(found) and who <= found
    }
  }

  found = try youngest_of(counts, older_than)
  if found == except { youngest_of(counts, except) } else { found }
}

fn youngest_of(counts: Counts, older_than: Age?) -> Age? {
  proved require counts.is_valid()
  claim if result is some(found) { is_within(found, older_than) and counts.has(found) }
  claim every who: Age {
    if is_within(who, older_than) and counts.has(who) { result is some(found) and who <= found }
  }

  limit = older_than else return counts.last()?.key
  var older = counts.iter().less_than(limit).descending()
  older.next()?.key
}

pub spec fn is_within(age: Age, older_than: Age?) -> Bool {
  if older_than is some(limit) { age < limit } else { true }
}

// How many ages are older than the limit, or how many there are at all if there is none. A loop
// that goes from younger to older ends because this falls at each step, and can't fall below zero.
pub spec fn ages_within(older_than: Age?) -> Int {
  if older_than is some(limit) {
    limit - Int.min_value()
  } else {
    Int.max_value() - Int.min_value() + 1
  }
}

pub spec fn Marks.is_aside(self, resource: [Text], mode: Mode, owner: Age) -> Bool {
  @by_mode[Int(mode)].get(resource) is some(owners) and owners.aside.has(owner)
}

pub spec fn Marks.sets_no_more_aside(self, before: Marks) -> Bool {
  every node: Resource, mode: Mode, who: Age {
    if @is_aside(node, mode, who) { before.is_aside(node, mode, who) }
  }
}

spec fn is_tidy(counts: Counts) -> Bool {
  counts.is_valid() and every entry in counts.entries() { entry.value > 0 }
}

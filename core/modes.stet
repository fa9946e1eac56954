// The modes of a lock, and which of them different transactions can hold side by side.

// What a transaction can ask for.
pub type Access = shared | exclusive

// What it can hold on a resource. An intention mode says that it has a lock further down.
pub type Mode = intention_shared | intention_exclusive | shared | exclusive

pub table are_compatible(a: Mode, b: Mode) -> Bool {
  :exclusive           | _                    => false
  _                    | :exclusive           => false
  :shared              | :intention_exclusive => false
  :intention_exclusive | :shared              => false
  _                    | _                    => true
}

// The mode that a lock takes on its own resource.
pub table direct_mode(access: Access) -> Mode {
  :shared    => :shared
  :exclusive => :exclusive
}

// The mode that a lock takes on each ancestor of its resource.
pub table intention_mode(access: Access) -> Mode {
  :shared    => :intention_shared
  :exclusive => :intention_exclusive
}

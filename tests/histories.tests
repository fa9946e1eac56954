// Runs made-up histories of calls through the table and the model. Each call has to give the same
// answer in both, and has to keep the rules in NOTES.md.

import locktable { Access, Event, LockTable, Need, Refusal }
import random
import ./model { Lock, Model, clash }
import ./shorthand { start }

const paths: List<List<Text>> = [
  [],
  ["a"],
  ["b"],
  ["a", "x"],
  ["a", "y"],
  ["b", "x"],
  ["a", "x", "1"],
]

// These are few, so that steps often meet.
type Id = Int where 0 <= it < 6
type Place = Int where 0 <= it < 7
type Seconds = Int where -1 <= it <= 4

type Step =
  | begin(Id, i8)
  | request(Id, Place, Access, Seconds?)
  | request_all(Id, List<(Place, Access)>, Seconds?)
  | cancel(Id)
  | release(Id, Place)
  | hand_over(Id, Id, Place)
  | restart(Id)
  | finish(Id)
  | advance
  | move_clock(Seconds)

type Answer = events(List<Event>) | refused(Refusal)

type World { locks: LockTable = LockTable(), model: Model = Model {}, now: MonotonicTime = start }

// The ages are in a different order from the ids.
fn new_world() -> World {
  var world = World {}
  for id, age in [3, -2, 0, 5, 1, -1] { world.take_step(:begin(Id(id), i8(age))) }
  world
}

fn call_table(edit locks: LockTable, step: Step, now: MonotonicTime) -> List<Event> {
  match step {
    :begin(id, age) => {
      locks.begin(id, age)
      []
    }
    :request(id, place, access, wait) =>
      locks.request(id, paths[place], access, now, wait.map(n => n * 1s))
    :request_all(id, list, wait) => {
      needs = list.map(((place, access)) => Need { resource: paths[place], access })
      locks.request_all(id, needs, now, wait.map(n => n * 1s))
    }
    :cancel(id) => locks.cancel(id, now)
    :release(id, place) => locks.release(id, paths[place], now)
    :hand_over(giver, receiver, place) => locks.hand_over(giver, receiver, paths[place], now)
    :restart(id) => locks.restart(id, now)
    :finish(id) => locks.finish(id, now)
    :advance => locks.advance(now)
    :move_clock(_) => []
  }
}

fn call_model(edit model: Model, step: Step, now: MonotonicTime) -> List<Event> {
  match step {
    :begin(id, age) => {
      model.begin(id, age)
      []
    }
    :request(id, place, access, wait) =>
      model.request(id, [Lock { path: paths[place], access }], now, wait.map(n => n * 1s))
    :request_all(id, list, wait) => {
      wanted = list.map(((place, access)) => Lock { path: paths[place], access })
      model.request(id, wanted, now, wait.map(n => n * 1s))
    }
    :cancel(id) => model.cancel(id, now)
    :release(id, place) => model.release(id, paths[place], now)
    :hand_over(giver, receiver, place) => model.hand_over(giver, receiver, paths[place], now)
    :restart(id) => model.restart(id, now)
    :finish(id) => model.finish(id, now)
    :advance => model.advance(now)
    :move_clock(_) => []
  }
}

fn World.take_step(edit self, step: Step) -> ignorable Answer {
  if step is :move_clock(seconds) { @now += seconds * 1s }
  answer = Answer.events(call_table(edit @locks, step, @now)) catch why { Answer.refused(why) }
  wanted = Answer.events(call_model(edit @model, step, @now)) catch why { Answer.refused(why) }
  expect answer == wanted
  expect @locks.next_deadline() == @model.next_deadline()
  for id in 0..6 {
    expect @locks.status(id) == @model.status(id)
    expect @locks.in_the_way(id) == @model.in_the_way(id)
    for path in paths {
      expect @locks.held(id, path) == @model.held(id, path)
      expect @locks.modes(id, path) == @model.modes(id, path)
    }
  }

  expect_no_conflict(@locks)
  expect_no_deadlock(@locks)
  answer
}

fn expect_no_conflict(locks: LockTable) {
  var held = List<(Int, Lock)>()
  for id in 0..6 {
    for path in paths {
      if locks.held(id, path) is some(access) { held.push((id, Lock { path, access })) }
    }
  }

  expect held.all(a => held.all(b => a.0 == b.0 or not clash(a.1, b.1)))
}

// If each transaction finishes once it isn't waiting, they all do, with no help from a timeout.
fn expect_no_deadlock(take locks: LockTable) {
  for _ in 0..6 {
    for id in 0..6 {
      if locks.status(id) is some(status) and status != :waiting {
        _ = locks.finish(id, MonotonicTime.distant_past())
      }
    }
  }

  for id in 0..6 { expect locks.status(id) is none }
}

fn random_access(edit rng: random.Rng) -> Access {
  if rng.below(3) == 0 { :exclusive } else { :shared }
}

fn random_list(edit rng: random.Rng) -> Step {
  list = List.filled_by(rng.below(5), _ => (Place(rng.below(7)), random_access(edit rng)))
  wait: Seconds? = if rng.below(2) == 0 { none } else { Seconds(rng.below(6) - 1) }
  :request_all(Id(rng.below(6)), list, wait)
}

// Picks a lock that is held, if there is one, since most others would just be refused.
fn random_hand_over(edit rng: random.Rng, locks: LockTable) -> Step {
  var steps = List<Step>()
  receiver = Id(rng.below(6))
  for giver in 0..6 {
    for place, path in paths {
      if locks.held(giver, path) is not none {
        steps.push(:hand_over(Id(giver), receiver, Place(place)))
      }
    }
  }

  rng.choice(steps) else :advance
}

fn random_step(edit rng: random.Rng) -> Step {
  id = Id(rng.below(6))
  place = Place(rng.below(7))
  seconds = Seconds(rng.below(6) - 1)
  access = random_access(edit rng)
  match rng.below(20) {
    0..=4 => :request(id, place, access, none)
    5..=9 => :request(id, place, access, seconds)
    10 => :cancel(id)
    11 | 12 => :release(id, place)
    13 | 14 => :restart(id)
    15 => :finish(id)
    16 | 17 => :begin(id, i8(rng.below(12) - 6))
    18 => :advance
    else => :move_clock(seconds)
  }
}

test "any history agrees with the model" (steps: List<Step>) {
  var world = new_world()
  for step in steps { world.take_step(step) }
}

test "long, busy histories agree with the model" {
  set_time_limit(120s)
  var world = new_world(), rng = random.new(each(1, 2, 3, 4))
  for _ in 0..5000 { world.take_step(random_step(edit rng)) }
}

test "long histories that mix lists with single requests agree with the model" {
  set_time_limit(120s)
  var world = new_world(), rng = random.new(each(1, 2, 3, 4))
  for _ in 0..5000 {
    world.take_step(if rng.below(3) == 0 { random_list(edit rng) } else { random_step(edit rng) })
  }
}

test "long histories with hand-overs agree with the model" {
  set_time_limit(120s)
  var world = new_world(), rng = random.new(each(1, 2, 3, 4)), answers = List<Answer>()
  for _ in 0..5000 {
    match rng.below(6) {
      0 | 1 => {
        // Any other call would time out the overdue before a hand-over could meet them.
        world.take_step(:move_clock(Seconds(rng.below(3))))
        answers.push(world.take_step(random_hand_over(edit rng, world.locks)))
      }
      2 => world.take_step(random_list(edit rng))
      else => world.take_step(random_step(edit rng))
    }
  }

  // Each run has to reach the rare answers too.
  expect answers.has(:refused(:would_conflict)) and answers.has(:refused(:would_pass_waiter))
  expect answers.any(answer => answer is :events([_, ..]))
}

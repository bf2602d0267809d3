// Following a table's rows and columns from one name to the next.
import ./meaning { followed, Place }
import ./sheet { name_key, Name, Sheet }

pub type Axis = column | row

// A person's word that a name which a revision loses, and one which it gains, are the same row's or
// the same column's.
pub data Pairing { axis: Axis, was: Name, now: Name }

// All of a table's pairings, oldest first. A story was last approved after `approved` of them, and
// for one that never was, that's all of them.
pub data Lineage { pairings: List<Pairing> = [], approved: Size = 0 }
  where approved <= pairings.size

pub fn Lineage.since(self) -> [Pairing] { @pairings[@approved..] }

pub fn Axis.names_in(self, numbers: Sheet) -> List<Name> {
  if self is :column { numbers.columns } else { numbers.rows.map(row => row.name) }
}

// The first pairing that isn't of a lost name with a gained one, or that shares a name with
// another.
pub fn first_misfit(pairings: [Pairing], before: Sheet, after: Sheet) -> Pairing? {
  for axis in Axis.all {
    (was, now) = (axis.names_in(before), axis.names_in(after))
    (lost, gained) = (sheet.without(was, now), sheet.without(now, was))
    own = pairings.filter(it => it.axis == axis)
    for pairing in own {
      is_alone = own.count(it => it.was == pairing.was or it.now == pairing.now) == 1
      if not (is_alone and lost.has(pairing.was) and gained.has(pairing.now)) { return pairing }
    }
  }

  none
}

// A pairing with its names' keys, which are slow to work out.
pub type Step { pub readonly pairing: Pairing, was: Text, now: Text }
  claim @was == name_key(@pairing.was) and @now == name_key(@pairing.now)

pub fn steps_of(pairings: [Pairing]) -> List<Step> {
  claim result.map(step => step.pairing) == pairings

  pairings.map(pairing => Step { pairing, was: name_key(pairing.was), now: name_key(pairing.now) })
}

// Which row or column is meant. One that has gone keeps its name, in case it comes back, but a
// pairing can give that name to another. `depth` counts the others that have taken it since and
// still have it, so the name only finds this one while that's 0.
pub data Trace { name: Name, depth: Size = 0 }

pub fn Trace.is_displaced(self) -> Bool { @depth > 0 }

// The key that finds it in the latest table, or none if its name is now another's.
pub fn Trace.key(self) -> Text? {
  if @is_displaced() { none } else { name_key(@name) }
}

pub spec fn Trace.place(self) -> Place { Place { key: name_key(@name), depth: @depth } }

pub fn Trace.after(self, axis: Axis, steps: [Step]) -> Trace {
  spec made = steps.map(step => step.pairing)
  claim result.place() == followed(@place(), axis, made)

  if steps.is_empty() { return self }
  var name = @name, key = name_key(@name), depth = @depth
  for at, step in steps {
    invariant key == name_key(name) and Place { key, depth } == followed(@place(), axis, made[..at])

    if step.pairing.axis != axis { continue }
    if key == step.was and depth == 0 {
      (name, key) = (step.pairing.now, step.now)
    } else {
      if key == step.was { depth -= 1 }
      if key == step.now { depth += 1 }
    }
  }

  Trace { name, depth }
}

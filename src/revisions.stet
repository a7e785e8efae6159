// The versions of a function's numbers, and how many of them each department has acknowledged.
import ./numbers { Numbers }
import ./refusal { Refusal }
import ./terms { MealCount }

pub data Revision { number: Int, at: Moment, numbers: Numbers }

pub type Revisions {
  pub readonly issued: List<Revision> = [],
  acknowledged: Map<Text, Size> = Map(),  // The highest number, by department.
}
  claim every i, revision in @issued { revision.number == i + 1 }

  // Nobody has acknowledged a revision in advance, so a new one is on every department's list.
  claim every _, number in @acknowledged { number <= @issued.size }

internal fn Revisions.new() -> Revisions { Revisions {} }

pub fn Revisions.acknowledged_by(self, department: Str) -> Size {
  claim result <= @issued.size

  @acknowledged.get(department) else 0
}

pub fn Revisions.unacknowledged_by(self, department: Str) -> [Revision] {
  claim every revision in @issued {
    result.has(revision) == (revision.number > @acknowledged_by(department))
  }

  @issued[@acknowledged_by(department)..]
}

internal fn Revisions.issue(edit self, at: Moment, take numbers: Numbers) {
  claim @issued == old @issued + [Revision { number: @issued.size, at, numbers: old numbers }]
  claim every department: Text {
    @acknowledged_by(department) == (old self).acknowledged_by(department)
  }

  @issued.push(Revision { number: @issued.size + 1, at, numbers })
}

// A revision holds all of the numbers, so acknowledging it covers the ones before it too.
internal fn Revisions.acknowledge(
  edit self,
  at: Moment,
  department: Str,
  number: Int,
  cook_for: MealCount? = none,
) {
  claim if fails { identical(self, old self) }
  claim succeeds
    == (1 <= number <= @issued.size
      and @issued[number - 1].at <= at
      and (cook_for is none or cook_for == @issued[number - 1].numbers.prepare))
  claim @issued == old @issued
  claim if succeeds {
    @acknowledged_by(department) == max(number, (old self).acknowledged_by(department))
  }

  claim every other: Text {
    other == department or @acknowledged_by(other) == (old self).acknowledged_by(other)
  }

  was_issued = 1 <= number <= @issued.size and @issued[number - 1].at <= at
  if not was_issued { fail Refusal.not_issued(number) }

  prepare = @issued[number - 1].numbers.prepare
  if cook_for is some(seen) and seen != prepare {
    fail Refusal.wrong_cook_for(number, prepare, seen)
  }

  @acknowledged[department] = max(number, @acknowledged_by(department))
}

// Which series read which, in any period.
import graph { Graph }
import ./formula { Reference }
import ./model { Model }

pub type Dependencies {
  reads: Graph,
  readers: Graph,
  components: graph.Components,
  lagged: Set<Int>,  // The labels of the groups in which a member reads another period.

  // Series that depend on each other form a group, and any other is a group by itself. Each group
  // is in the order it was written, and comes after the groups that it reads.
  pub readonly groups: List<List<Int>>,
}

// Takes the references that count for each series.
pub fn Dependencies.new(references: [List<Reference>]) -> Dependencies {
  reads = Graph.of_lists(references.map(own => own.map(each => Int(each.target))))
  components = reads.strongly_connected_components()
  var lagged = Set<Int>()
  for reader, own in references {
    label = components.labels[reader]
    if own.any(each => each.reach != :shift(0) and components.labels[each.target] == label) {
      lagged.add(label)
    }
  }

  groups = components.to_lists().map(members => members.sorted())
  Dependencies { readers: reads.reversed(), reads, components, lagged, groups }
}

pub fn of_model(model: Model) -> Dependencies {
  Dependencies(model.series.map(series => series.references()))
}

// Whether a series is in a loop that passes through another period. Lines for different periods can
// make a loop that doesn't, and isn't a circle either.
pub fn Dependencies.builds_on_its_past(self, series: Int) -> Bool {
  @lagged.has(@components.labels[series])
}

// Whether a series is in any loop, even one that stays within a period.
pub fn Dependencies.is_recursive(self, series: Int) -> Bool {
  @reads.is_on_cycle(@components, series)
}

pub fn Dependencies.are_grouped(self, one: Int, other: Int) -> Bool {
  @components.labels[one] == @components.labels[other]
}

// Sorts some series into their groups, with each group after those that it reads.
pub fn Dependencies.groups_among(self, series: [Int]) -> List<List<Int>> {
  labels = @components.labels
  sorted = series.sorted_by(each => labels[each])
  sorted.chunks_by(each => labels[each]).map(members => copy members)
}

// Also flags each series that depends on a flagged one.
pub fn Dependencies.with_dependents(self, is_flagged: [Bool]) -> List<Bool> {
  @readers.descendants(is_flagged)
}

// Calls `learn` on each member of a group. Whenever it returns true, it's called again on that
// member's readers in the group.
pub fn Dependencies.propagate(self, group: [Int], learn: fn(Int) -> Bool) {
  var due = Deque<Int>(), is_due = Set.of(group)
  for member in group { due.push_back(member) }

  while due.pop_front() is some(member) {
    _ = is_due.swap_remove(member)
    if not learn(member) { continue }

    for reader in @readers.successors(member) {
      if @are_grouped(member, reader) and not is_due.has(reader) {
        is_due.add(reader)
        due.push_back(reader)
      }
    }
  }
}

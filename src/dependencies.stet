// Which series read which, in any period.
import graph { Graph }
import ./formula { Reference }
import ./model { Model }

pub type Dependencies {
  reads: Graph,
  readers: Graph,
  components: graph.Components,
  lagged: Set<Int> = Set(),  // The labels of the groups in which a member reads another period.

  // Series that depend on each other form a group, and any other is a group by itself. Each group
  // is in the order it was written, and comes after the groups that it reads.
  pub readonly groups: List<List<Int>>,
}

pub fn Dependencies.new(take reads: Graph) -> Dependencies {
  components = reads.strongly_connected_components()
  groups = components.to_lists().map(members => members.sorted())
  Dependencies { readers: reads.reversed(), reads, components, groups }
}

// Takes the references that count for each series.
pub fn of_references(references: [List<Reference>]) -> Dependencies {
  var needs = Dependencies(Graph.of_lists(references.map(own => own.map(each => Int(each.target)))))
  for reader, own in references {
    if own.any(each => each.reach != :shift(0) and needs.are_grouped(reader, each.target)) {
      needs.lagged.add(needs.components.labels[reader])
    }
  }

  needs
}

pub fn of_model(model: Model) -> Dependencies {
  of_references(model.series.map(series => series.references()))
}

// Whether a series is in a loop that passes through another period. Lines for different periods can
// make a loop that doesn't, and isn't a circle either. This needs `of_references`.
pub fn Dependencies.builds_on_its_past(self, series: Int) -> Bool {
  @lagged.has(@components.labels[series])
}

pub fn Dependencies.is_recursive(self, series: Int) -> Bool {
  @reads.is_on_cycle(@components, series)
}

pub fn Dependencies.are_grouped(self, one: Int, other: Int) -> Bool {
  @components.labels[one] == @components.labels[other]
}

// Sorts some series into their groups, with each group after those that it reads.
pub fn Dependencies.groups_among(self, series: [Int]) -> List<List<Int>> {
  labels = @components.labels
  sorted = series.sorted_by(each => labels[each])
  sorted.chunks_by(each => labels[each]).map(members => copy members)
}

// Also flags each series that depends on a flagged one.
pub fn Dependencies.with_dependents(self, is_flagged: [Bool]) -> List<Bool> {
  @readers.descendants(is_flagged)
}

// Calls `learn` on each member of a group. Whenever it returns true, it's called again on that
// member's readers in the group.
pub fn Dependencies.propagate(self, group: [Int], learn: fn(Int) -> Bool) {
  var due = Deque<Int>(), is_due = Set.of(group)
  for member in group { due.push_back(member) }

  while due.pop_front() is some(member) {
    _ = is_due.swap_remove(member)
    if not learn(member) { continue }

    for reader in @readers.successors(member) {
      if @are_grouped(member, reader) and not is_due.has(reader) {
        is_due.add(reader)
        due.push_back(reader)
      }
    }
  }
}

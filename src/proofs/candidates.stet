// Shows that the list of launches stays in order, and only drops a plane for better ones.
part of launch

spec fn outranks(a: Fleet, a_node: Units, b: Fleet, b_node: Units) -> Bool {
  (load(waits(a)), a_node) < (load(waits(b)), b_node)
}

proof fn ranking_is_by_load(a: Fleet, a_node: Units, b: Fleet, b_node: Units) {
  about ranks_above(a, a_node, b, b_node)
  claim ranks_above(a, a_node, b, b_node) == outranks(a, a_node, b, b_node)

  lighter_is_better(a, b)
}

proof fn ranking_partitions(listed: [Launch], launch: Launch) {
  require is_ranked(listed)
  claim listed.is_partitioned(other => other.beats(launch))
}

spec fn is_inserted(
  before: [Launch],
  launch: Launch,
  at: Int,
  top: Count,
  after: [Launch],
) -> Bool {
  0 <= at <= before.size <= top
    and after.size == min(before.size + 1, top)
    and (every i, other in after {
      other == if i < at { before[i] } else if i == at { launch } else { before[i - 1] }
    })
    and every i, other in before {
      other.node != launch.node
        and (i < at) == ranks_above(other.fleet, other.node, launch.fleet, launch.node)
    }
}

proof fn insertion_keeps_ranking(
  before: [Launch],
  launch: Launch,
  at: Int,
  top: Count,
  after: [Launch],
) {
  require is_ranked(before), is_inserted(before, launch, at, top, after)
  claim is_ranked(after)
}

proof fn insertion_accounts_for(
  before: [Launch],
  launch: Launch,
  at: Int,
  top: Count,
  after: [Launch],
  flying: Fleet,
  node: Units,
  count: Count,
) {
  require is_ranked(before), is_inserted(before, launch, at, top, after)
  require is_best(flying, launch, count), every other in before { is_best(flying, other, count) }
  require node == launch.node or accounts_for(before, flying, node, count, top)
  claim accounts_for(after, flying, node, count, top)

  if not after.any(other => other.node == node) {
    prove every grown: Fleet {
      if is_launch(flying, grown, node)
          and grown.satellites.size == flying.satellites.size + count {
        after.size == top and ranks_above(after[top - 1].fleet, after[top - 1].node, grown, node)
      }
    } by {
      if node == launch.node {
        prove at == top by {
          if at < top { prove after[at] == launch }
        }

        lighter_is_better(grown, launch.fleet)
      } else if before.find_where(other => other.node == node) is some(i) {
        prove i == top - 1 and at <= i

        lighter_is_better(grown, before[i].fleet)
      }
    }
  }
}

// Shows that the list of launches stays in order, and only drops a plane for better ones.
part of launch

// How much the plan adds to the fleet's load.
spec fn Plan.change(self) -> Int {
  opaque
  load(@new_gaps) - load(@old_gaps)
}

spec fn Plan.outranks(self, other: Plan) -> Bool {
  (@change(), @node) < (other.change(), other.node)
}

spec fn Plan.is_safe(self, flying: Fleet) -> Bool {
  (every new in @added { is_fit(flying, @node, new) })
    and all_keep_apart(flying.motion, flying.satellites + @added)
}

spec fn Plan.gives(self, flying: Fleet, launch: Launch) -> Bool {
  launch.node == @node
    and launch.fleet.motion == flying.motion
    and launch.fleet.satellites == flying.satellites + @added
}

// The plan has the change that its own fleet makes, and no other launch into its plane has less.
spec fn Plan.is_best(self, flying: Fleet, count: Count) -> Bool {
  @added.size == count and @is_safe(flying) and every grown: Fleet {
    if is_launch_of(flying, grown, @node, count) {
      @change() <= change_to(flying, grown)
        and (grown.satellites != flying.satellites + @added
          or @change() == change_to(flying, grown))
    }
  }
}

spec fn change_to(flying: Fleet, grown: Fleet) -> Int {
  opaque
  load(waits(grown)) - load(waits(flying))
}

spec fn are_best_plans(
  listed: [Plan],
  flying: Fleet,
  nodes: [Units],
  count: Count,
  top: Count,
) -> Bool {
  listed.size <= top
    and are_in_order(listed)
    and (every plan in listed { nodes.has(plan.node) and plan.is_best(flying, count) })
    and every node in nodes { covers(listed, flying, node, count, top) }
}

spec fn are_in_order(listed: [Plan]) -> Bool {
  every j in 0..listed.size {
    every i in 0..j {
      listed[i].node != listed[j].node and listed[i].outranks(listed[j])
    }
  }
}

// This is `accounts_for`, for a list of plans.
spec fn covers(listed: [Plan], flying: Fleet, node: Units, count: Count, top: Count) -> Bool {
  listed.any(plan => plan.node == node) or every grown: Fleet {
    if is_launch_of(flying, grown, node, count) {
      listed.size == top
        and (listed[top - 1].change(), listed[top - 1].node) < (change_to(flying, grown), node)
    }
  }
}

spec fn is_inserted(before: [Plan], plan: Plan, at: Int, top: Count, after: [Plan]) -> Bool {
  0 <= at <= before.size <= top
    and after.size == min(before.size + 1, top)
    and (every i, other in after {
      other == if i < at { before[i] } else if i == at { plan } else { before[i - 1] }
    })
    and every i, other in before { other.node != plan.node and (i < at) == other.outranks(plan) }
}

proof fn insertion_keeps_ranking(before: [Plan], plan: Plan, at: Int, top: Count, after: [Plan]) {
  require are_in_order(before), is_inserted(before, plan, at, top, after)
  claim are_in_order(after)
}

proof fn insertion_covers(
  before: [Plan],
  plan: Plan,
  at: Int,
  top: Count,
  after: [Plan],
  flying: Fleet,
  node: Units,
  count: Count,
) {
  require are_in_order(before), is_inserted(before, plan, at, top, after)
  require plan.is_best(flying, count), every other in before { other.is_best(flying, count) }
  require node == plan.node or covers(before, flying, node, count, top)
  claim covers(after, flying, node, count, top)

  // A plane that isn't listed is the new one and came last, or was last and has been pushed out.
  if not after.any(other => other.node == node) {
    if node == plan.node {
      prove at == top by {
        if at < top { prove after[at] == plan }
      }
    } else if before.find_where(other => other.node == node) is some(i) {
      prove i == top - 1 and at <= i
    }
  }
}

proof fn ranking_is_by_change(flying: Fleet, a: Fleet, a_node: Units, b: Fleet, b_node: Units) {
  claim ranks_above(a, a_node, b, b_node)
    == ((change_to(flying, a), a_node) < (change_to(flying, b), b_node))

  lighter_is_better(a, b)
}

proof fn launch_follows_plan(flying: Fleet, count: Count, plan: Plan, launch: Launch) {
  require plan.is_best(flying, count), plan.gives(flying, launch)
  claim is_best(flying, launch, count) and plan.change() == change_to(flying, launch.fleet)

  prove is_launch_of(flying, launch.fleet, plan.node, count)
  prove every rival: Fleet {
    if is_launch_of(flying, rival, plan.node, count) {
      not (longest_first(rival) < longest_first(launch.fleet))
    }
  } by {
    lighter_is_better(rival, launch.fleet)
  }
}

proof fn launches_follow_plans(
  flying: Fleet,
  nodes: [Units],
  count: Count,
  top: Count,
  plans: [Plan],
  listed: [Launch],
) {
  require are_best_plans(plans, flying, nodes, count, top), listed.size == plans.size
  require every at, plan in plans { plan.gives(flying, listed[at]) }
  claim is_ranked(listed)
  claim every launch in listed { nodes.has(launch.node) and is_best(flying, launch, count) }
  claim every node in nodes { accounts_for(listed, flying, node, count, top) }

  prove every at, launch in listed {
    is_best(flying, launch, count) and plans[at].change() == change_to(flying, launch.fleet)
  } by {
    launch_follows_plan(flying, count, plans[at], launch)
  }

  prove every launch in listed {
    every other: Fleet {
      every node: Units {
        ranks_above(launch.fleet, launch.node, other, node)
          == ((change_to(flying, launch.fleet), launch.node) < (change_to(flying, other), node))
      }
    }
  } by {
    ranking_is_by_change(flying, launch.fleet, launch.node, other, node)
  }
}

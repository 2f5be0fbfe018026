// Applies a device's declared exceptions to the expanded tree (RFC 7950, section 7.20.3).
import ./agreement
import ./amend
import ./edits { Edit }
import ./modules { Modules }
import ./preferences { edit_stands, is_dropped, is_set_aside, loses_property }
import ./syntax { Statement }
import ./targets {
  Deviation, counts, edits_in, is_declared_unsupported, is_target, says_config, says_unsupported,
}
import ./tree { Details, Tree }

// Returns the edits that were dropped: set aside, with no preferred edit of their property.
pub fn apply(edit tree: Tree, all: Modules) -> List<Edit> {
  // No node is added, lost or moved, and none gains or loses a condition.
  claim if succeeds {
    tree.has_shape_of(old tree) and every id, node in tree.nodes {
      node.details.conditions == (old tree).nodes[id].details.conditions
    }
  }

  // Only the target of an implemented module's deviation changes.
  claim if succeeds {
    every id, node in tree.nodes {
      node == (old tree).nodes[id] or any deviation in all.all(:deviation) {
        counts(deviation, all) and is_target(deviation, old tree, id)
      }
    }
  }

  // The nodes that it marks as removed are just those that are declared not supported, whichever
  // modules are preferred.
  claim if succeeds {
    every id, node in tree.nodes {
      node.is_removed()
        == ((old tree).nodes[id].is_removed() or is_declared_unsupported(all, old tree, id))
    }
  }

  // Nothing is set aside on a node that no preferred module deviates.
  claim if succeeds {
    every id, node in tree.nodes {
      node.details.set_aside == (old tree).nodes[id].details.set_aside
        or has_preference(all, old tree, id)
    }
  }

  // A node that a preferred module deviates has a record of each of the others' deviations.
  claim if succeeds {
    every id, node in tree.nodes {
      every deviation in all.all(:deviation) {
        if has_preference(all, old tree, id)
            and counts(deviation, all)
            and is_target(deviation, old tree, id)
            and not all.preferred.has(deviation.unit.module) {
          is_recorded(
            deviation.statement,
            not has_config_preference(all, old tree, id),
            node.details,
          )
        }
      }
    }
  }

  definitions = all.all(:deviation).filter(each => not all.import_only.has(each.unit.module))
  deviations = targets.find(tree, all, definitions)
  prove every id in 0..tree.nodes.size {
    every at, deviation in deviations {
      is_target(definitions[at], tree, id) == (deviation.target == id)
    }
  }

  apply_found(edit tree, deviations, all)
}

fn apply_found(edit tree: Tree, deviations: [Deviation], all: Modules) -> List<Edit> {
  proved require every deviation in deviations { deviation.target < tree.nodes.size }
  claim if succeeds { are_applied(deviations, old tree, tree) }

  // Just the edits that stand can conflict. They're applied in order, less any duplicates.
  claim before apply_edits(_, applied) {
    last agreement.merge_or_refuse(compared, _, _) returned merged
      and compared == edits_in(deviations).filter(each => edit_stands(each, deviations, all))
      and applied == merged
  }

  claim if succeeds {
    every deviation in deviations {
      if is_set_aside(deviation, deviations, all) {
        tree.nodes[deviation.target].details.set_aside.has(deviation.definition.statement)
      } else if says_unsupported(deviation.definition.statement) {
        tree.nodes[deviation.target].details.removed_by.has(deviation.definition.statement)
      }
    }
  }

  claim if succeeds {
    every id, node in tree.nodes {
      node.details.set_aside == (old tree).nodes[id].details.set_aside
        or any deviation in deviations {
          deviation.target == id and is_set_aside(deviation, deviations, all)
        }
    }
  }

  claim if succeeds {
    every each: Edit {
      result.has(each) == is_dropped(each, edits_in(deviations), deviations, all)
    }
  }

  ruling = preferences.decide(deviations, all)
  edits = agreement.merge_or_refuse(ruling.edits, tree, all)

  prove every each in edits {
    any deviation in deviations { deviation.target == each.subject.target }
  }

  prove every each in ruling.removals {
    deviations.has(each) and says_unsupported(each.definition.statement)
  }

  prove every each in ruling.set_aside {
    deviations.has(each) and is_set_aside(each, deviations, all)
  }

  apply_edits(edit tree, edits)
  record(edit tree, ruling.removals, :removed_by)
  record(edit tree, ruling.set_aside, :set_aside)
  ruling.dropped
}

// Applies the edits of one deviate statement at a time.
fn apply_edits(edit tree: Tree, edits: [Edit]) {
  proved require every each in edits { each.subject.target < tree.nodes.size }
  claim if succeeds { are_edited(edits, old tree, tree) }

  for group in edits.chunks_by(each => each.deviate_id()) {
    Edit { subject, how, deviate, .. } = group[0]
    properties = group.map(each => each.property)
    tree.set_details(
      subject.target,
      amend.deviated(tree.nodes[subject.target], deviate, how, properties),
    )
  }
}

// One of the two lists of deviations in a node's details.
type Record = removed_by | set_aside

// Adds each deviation to that list of its target's.
fn record(edit tree: Tree, deviations: [Deviation], list: Record) {
  proved require every deviation in deviations { deviation.target < tree.nodes.size }
  claim are_recorded(deviations, list, old tree, tree)

  for at, deviation in deviations {
    invariant are_recorded(deviations[..at], list, old tree, tree)

    var details = copy tree.nodes[deviation.target].details
    match list {
      :removed_by => details.removed_by.push(deviation.definition.statement)
      :set_aside => details.set_aside.push(deviation.definition.statement)
    }

    tree.set_details(deviation.target, details)
  }
}

// An implemented module that's preferred deviates this node.
spec fn has_preference(all: Modules, tree: Tree, id: Int) -> Bool {
  any deviation in all.all(:deviation) {
    counts(deviation, all)
      and is_target(deviation, tree, id)
      and all.preferred.has(deviation.unit.module)
  }
}

// An implemented module that's preferred deviates this node's config.
spec fn has_config_preference(all: Modules, tree: Tree, id: Int) -> Bool {
  any deviation in all.all(:deviation) {
    counts(deviation, all)
      and is_target(deviation, tree, id)
      and all.preferred.has(deviation.unit.module)
      and says_config(deviation.statement)
  }
}

// The deviation is recorded as set aside, or else all that it says stands.
spec fn is_recorded(deviation: Frozen<Statement>, keeps_config: Bool, details: Details) -> Bool {
  details.set_aside.has(deviation)
    or (not loses_property(deviation, keeps_config)
      and if says_unsupported(deviation) { details.removed_by.has(deviation) })
}

// Only these deviations' targets have changed, and just those that they declare unsupported were
// removed.
spec fn are_applied(deviations: [Deviation], before: Tree, after: Tree) -> Bool {
  after.has_shape_of(before) and every id, node in after.nodes {
    (node == before.nodes[id] or any deviation in deviations { deviation.target == id })
      and node.details.conditions == before.nodes[id].details.conditions
      and node.is_removed()
        == (before.nodes[id].is_removed() or any deviation in deviations {
          deviation.target == id and says_unsupported(deviation.definition.statement)
        })
  }
}

// Only these edits' targets have changed, and only in their properties.
spec fn are_edited(edits: [Edit], before: Tree, after: Tree) -> Bool {
  after.has_shape_of(before) and every id, node in after.nodes {
    (node == before.nodes[id] or any each in edits { each.subject.target == id })
      and node.details.conditions == before.nodes[id].details.conditions
      and node.details.removed_by == before.nodes[id].details.removed_by
      and node.details.set_aside == before.nodes[id].details.set_aside
  }
}

spec fn listed(details: Details, list: Record) -> [Frozen<Statement>] {
  match list {
    :removed_by => details.removed_by
    :set_aside => details.set_aside
  }
}

// Each of these deviations is in that list of its target's, and nothing else has changed.
spec fn are_recorded(deviations: [Deviation], list: Record, before: Tree, after: Tree) -> Bool {
  after.has_shape_of(before)
    and (every deviation in deviations {
      deviation.target < after.nodes.size
        and listed(after.nodes[deviation.target].details, list).has(deviation.definition.statement)
    })
    and every id, node in after.nodes {
      (node == before.nodes[id] or any deviation in deviations { deviation.target == id })
        and node.details.properties == before.nodes[id].details.properties
        and node.details.conditions == before.nodes[id].details.conditions
        and (every earlier in listed(before.nodes[id].details, list) {
          listed(node.details, list).has(earlier)
        })
        and (list is :removed_by or node.details.removed_by == before.nodes[id].details.removed_by)
        and (list is :set_aside or node.details.set_aside == before.nodes[id].details.set_aside)
    }
}

// Applies a device's declared exceptions to the expanded tree (RFC 7950, section 7.20.3).
import ./agreement { Repeats }
import ./amend { Deviate }
import ./edits { Edit, share_property, unmatched }
import ./modules { Definition, Modules }
import ./syntax { Statement }
import ./targets {
  Deviation, counts, edits_in, is_declared_unsupported, is_target, says_config, says_unsupported,
}
import ./tree { Details, Id, Node, Tree, path_names_one_node }

// An implemented module that's preferred deviates this node.
spec fn has_preference(all: Modules, tree: Tree, id: Int) -> Bool {
  any deviation in all.all(:deviation) {
    counts(deviation, all)
      and is_target(deviation, tree, id)
      and all.preferred.has(deviation.unit.module)
  }
}

// An implemented module that's preferred deviates this node's config.
spec fn has_config_preference(all: Modules, tree: Tree, id: Int) -> Bool {
  any deviation in all.all(:deviation) {
    counts(deviation, all)
      and is_target(deviation, tree, id)
      and all.preferred.has(deviation.unit.module)
      and says_config(deviation.statement)
  }
}

// The deviation is recorded as set aside, or else all that it says stands.
spec fn is_recorded(deviation: Frozen<Statement>, keeps_config: Bool, details: Details) -> Bool {
  details.set_aside.has(deviation)
    or (not loses_property(deviation, keeps_config)
      and if says_unsupported(deviation) { details.removed_by.has(deviation) })
}

spec fn loses_property(deviation: Statement, keeps_config: Bool) -> Bool {
  opaque

  any deviate in deviation.all(:deviate) {
    any property in deviate.children { not keeps_config or property.keyword is not :config }
  }
}

// Returns the edits that were dropped: set aside, with no preferred edit of their property.
pub fn apply(edit tree: Tree, all: Modules) -> List<Edit> {
  // No node is added, lost or moved, and none gains or loses a condition.
  claim if succeeds {
    tree.has_shape_of(old tree) and every id, node in tree.nodes {
      node.details.conditions == (old tree).nodes[id].details.conditions
    }
  }

  // Only the target of an implemented module's deviation changes.
  claim if succeeds {
    every id, node in tree.nodes {
      node == (old tree).nodes[id] or any deviation in all.all(:deviation) {
        counts(deviation, all) and is_target(deviation, old tree, id)
      }
    }
  }

  // The nodes that it marks as removed are just those that are declared not supported, whichever
  // modules are preferred.
  claim if succeeds {
    every id, node in tree.nodes {
      node.is_removed()
        == ((old tree).nodes[id].is_removed() or is_declared_unsupported(all, old tree, id))
    }
  }

  // Nothing is set aside on a node that no preferred module deviates.
  claim if succeeds {
    every id, node in tree.nodes {
      node.details.set_aside == (old tree).nodes[id].details.set_aside
        or has_preference(all, old tree, id)
    }
  }

  // A node that a preferred module deviates has a record of each of the others' deviations.
  claim if succeeds {
    every id, node in tree.nodes {
      every deviation in all.all(:deviation) {
        if has_preference(all, old tree, id)
            and counts(deviation, all)
            and is_target(deviation, old tree, id)
            and not all.preferred.has(deviation.unit.module) {
          is_recorded(
            deviation.statement,
            not has_config_preference(all, old tree, id),
            node.details,
          )
        }
      }
    }
  }

  definitions = all.all(:deviation).filter(each => not all.import_only.has(each.unit.module))
  deviations = targets.find(tree, all, definitions)
  prove every id in 0..tree.nodes.size {
    every at, deviation in deviations {
      is_target(definitions[at], tree, id) == (deviation.target == id)
    }
  }

  apply_by_rank(edit tree, deviations, all)
}

// A preferred module deviates the same node, and this deviation's own module isn't preferred.
spec fn gives_way(deviation: Deviation, deviations: [Deviation], all: Modules) -> Bool {
  not all.preferred.has(deviation.definition.unit.module) and any other in deviations {
    other.target == deviation.target and all.preferred.has(other.definition.unit.module)
  }
}

// No preferred module deviates this node's config.
spec fn config_stands(id: Int, deviations: [Deviation], all: Modules) -> Bool {
  not any other in deviations {
    other.target == id
      and all.preferred.has(other.definition.unit.module)
      and says_config(other.definition.statement)
  }
}

// `left` has the deviation's adds, replaces and deletes, each with just its config, if that's kept.
spec fn is_remainder(left: Statement, deviation: Statement, keeps_config: Bool) -> Bool {
  opaque

  deviates = deviation.all(:deviate).filter(deviate => deviate.argument != "not-supported")
  left.children.size == deviates.size and every at, deviate in deviates {
    left.children[at].keyword is :deviate
      and left.children[at].argument == deviate.argument
      and every property: Frozen<Statement> {
        left.children[at].children.has(property)
          == (deviate.children.has(property) and property.keyword is :config and keeps_config)
      }
  }
}

// `chosen` has each deviation in turn, or just its remainder if it gives way.
spec fn are_standing(chosen: [Deviation], deviations: [Deviation], all: Modules) -> Bool {
  chosen.size == deviations.size and every at, each in deviations {
    if gives_way(each, deviations, all) {
      chosen[at].target == each.target
        and chosen[at].definition.unit == each.definition.unit
        and not says_unsupported(chosen[at].definition.statement)
        and is_remainder(
          chosen[at].definition.statement,
          each.definition.statement,
          config_stands(each.target, deviations, all),
        )
    } else {
      chosen[at] == each
    }
  }
}

fn apply_by_rank(edit tree: Tree, deviations: [Deviation], all: Modules) -> List<Edit> {
  proved require every deviation in deviations { deviation.target < tree.nodes.size }
  claim if succeeds { are_applied(deviations, old tree, tree) }

  // The deviations are applied in order, but only the remainder of one that gives way. Just what's
  // applied can conflict.
  claim before apply_each(_, chosen, skipped) {
    are_standing(chosen, deviations, all)
      and last agreement.find_repeats(compared, _, _) returned found
      and compared == edits_in(chosen)
      and identical(skipped, found)
  }

  claim if succeeds {
    every deviation in deviations {
      if gives_way(deviation, deviations, all) {
        is_recorded(
          deviation.definition.statement,
          config_stands(deviation.target, deviations, all),
          tree.nodes[deviation.target].details,
        )
      }
    }
  }

  claim if succeeds {
    every id, node in tree.nodes {
      node.details.set_aside == (old tree).nodes[id].details.set_aside
        or any deviation in deviations {
          deviation.target == id and gives_way(deviation, deviations, all)
        }
    }
  }

  // On a node that a preferred module deviates, an edit is dropped just if it isn't a config, and
  // no preferred module edits that property.
  claim if succeeds {
    every each: Edit {
      result.has(each)
        == (edits_in(deviations).has(each)
          and (any other in deviations {
            other.target == each.subject.target and other.is_preferred(all)
          })
          and each.property.keyword is not :config
          and not any other in edits_in(deviations) {
            all.preferred.has(other.unit.module) and share_property(each, other)
          })
    }
  }

  preferences = Preferences(deviations, all)
  applied = standing(deviations, preferences, all)
  repeats = agreement.find_repeats(edits_in(applied), tree, all)
  apply_each(edit tree, applied, repeats)

  outranked = deviations.filter(each => is_outranked(each, preferences, all))
  prove every each in outranked { deviations.has(each) and gives_way(each, deviations, all) }
  set_aside_each(edit tree, outranked, preferences)
  dropped(edits_in(deviations), preferences, all)
}

// Returns the part of each deviation that's to be applied.
fn standing(deviations: [Deviation], preferences: Preferences, all: Modules) -> List<Deviation> {
  proved require preferences.describes(deviations, all)
  claim are_standing(result, deviations, all)

  deviations.map(each => if is_outranked(each, preferences, all) {
    remainder(each, preferences.keeps_config(each.target))
  } else {
    each
  })
}

fn dropped(edits: [Edit], preferences: Preferences, all: Modules) -> List<Edit> {
  // A config is never dropped, since it only gives way to another.
  unmatched(
    edits.filter(
      each => preferences.nodes.has(each.subject.target) and each.property.keyword is not :config
    ),
    edits.filter(each => all.preferred.has(each.unit.module)),
  )
}

// The nodes that the preferred modules deviate, those whose config they deviate, and those that
// they declare not supported.
data Preferences { nodes: Set<Id>, configured: Set<Id>, removed: Set<Id> }

spec fn Preferences.describes(self, deviations: [Deviation], all: Modules) -> Bool {
  every id: Id {
    @nodes.has(id) == (any each in deviations { each.target == id and each.is_preferred(all) })
      and @keeps_config(id) == config_stands(id, deviations, all)
      and @removed.has(id) == any each in deviations {
        each.target == id and each.is_preferred(all) and says_unsupported(each.definition.statement)
      }
  }
}

fn Preferences.new(deviations: [Deviation], all: Modules) -> Preferences {
  claim result.describes(deviations, all)

  configuring = deviations.filter(each => each.has_config())
  removing = deviations.filter(each => each.removes())
  prove every each in configuring {
    deviations.has(each) and says_config(each.definition.statement)
  }

  prove every each in deviations {
    if says_config(each.definition.statement) { configuring.has(each) }
  }

  prove every each in removing {
    deviations.has(each) and says_unsupported(each.definition.statement)
  }

  prove every each in deviations {
    if says_unsupported(each.definition.statement) { removing.has(each) }
  }

  Preferences {
    nodes: preferred_targets(deviations, all),
    configured: preferred_targets(configuring, all),
    removed: preferred_targets(removing, all),
  }
}

// Returns the nodes that a preferred module deviates.
fn preferred_targets(deviations: [Deviation], all: Modules) -> Set<Id> {
  claim every id: Id {
    result.has(id) == any each in deviations { each.target == id and each.is_preferred(all) }
  }

  Set.of(deviations.filter(each => each.is_preferred(all)).map(each => each.target))
}

// Whether other modules' deviations of this node's config stand.
fn Preferences.keeps_config(self, id: Id) -> Bool { not @configured.has(id) }

fn is_outranked(deviation: Deviation, preferences: Preferences, all: Modules) -> Bool {
  preferences.nodes.has(deviation.target) and not deviation.is_preferred(all)
}

// Whether a property is still applied when its deviation is outranked.
fn stands(property: Statement, keeps_config: Bool) -> Bool {
  keeps_config and property.keyword is :config
}

// Returns an outranked deviation with just the properties that stand. Any not-supported is left to
// `set_aside`.
fn remainder(deviation: Deviation, keeps_config: Bool) -> Deviation {
  claim result.target == deviation.target and result.definition.unit == deviation.definition.unit
  claim not says_unsupported(result.definition.statement)
  claim is_remainder(result.definition.statement, deviation.definition.statement, keeps_config)

  deviates = deviation.definition.statement.all(:deviate)
    .filter(deviate => deviate.argument != "not-supported")
    .map(
      deviate => deviate.with_children(deviate.children.filter(each => stands(each, keeps_config)))
    )
  statement = deviation.definition.statement.with_children(deviates)
  Deviation {
    target: deviation.target,
    definition: Definition { statement, unit: deviation.definition.unit },
  }
}

// Each of these deviations is recorded on its target. No property and no other node has changed.
spec fn are_set_aside(
  outranked: [Deviation],
  preferences: Preferences,
  before: Tree,
  after: Tree,
) -> Bool {
  after.has_shape_of(before)
    and (every deviation in outranked {
      deviation.target < after.nodes.size
        and is_recorded(
          deviation.definition.statement,
          preferences.keeps_config(deviation.target),
          after.nodes[deviation.target].details,
        )
    })
    and every id, node in after.nodes {
      (node == before.nodes[id] or any deviation in outranked { deviation.target == id })
        and node.details.properties == before.nodes[id].details.properties
        and node.details.conditions == before.nodes[id].details.conditions
        and node.is_removed()
          == (before.nodes[id].is_removed()
            or (not preferences.removed.has(id) and any deviation in outranked {
              deviation.target == id and says_unsupported(deviation.definition.statement)
            }))
    }
}

fn set_aside_each(edit tree: Tree, outranked: [Deviation], preferences: Preferences) {
  proved require every deviation in outranked { deviation.target < tree.nodes.size }
  claim are_set_aside(outranked, preferences, old tree, tree)

  for at, deviation in outranked {
    invariant are_set_aside(outranked[..at], preferences, old tree, tree)

    details = tree.nodes[deviation.target].details
    tree.set_details(deviation.target, set_aside(details, deviation, preferences))
  }
}

// Returns the node's details once the deviation has given way. No preference can give the device a
// node that it lacks, so a not-supported stands, unless the node is removed without it.
fn set_aside(before: Details, deviation: Deviation, preferences: Preferences) -> Details {
  claim result.keeps(before) and every earlier in before.set_aside { result.set_aside.has(earlier) }
  claim result.properties == before.properties and result.conditions == before.conditions
  claim is_recorded(
    deviation.definition.statement,
    preferences.keeps_config(deviation.target),
    result,
  )
  claim (result.removed_by.size > 0)
    == (before.removed_by.size > 0
      or (not preferences.removed.has(deviation.target)
        and says_unsupported(deviation.definition.statement)))

  statement = deviation.definition.statement
  keeps_config = preferences.keeps_config(deviation.target)
  is_removed = preferences.removed.has(deviation.target)
  var details = copy before
  if deviation.removes() and not is_removed { details.removed_by.push(statement) }
  if (deviation.removes() and is_removed)
      or statement.all(:deviate)
        .any(deviate => deviate.children.any(each => not stands(each, keeps_config))) {
    details.set_aside.push(statement)
  }

  details
}

// Only these deviations' targets have changed, and just those that they declare unsupported were
// removed.
spec fn are_applied(deviations: [Deviation], before: Tree, after: Tree) -> Bool {
  after.has_shape_of(before) and every id, node in after.nodes {
    (node == before.nodes[id] or any deviation in deviations { deviation.target == id })
      and node.details.conditions == before.nodes[id].details.conditions
      and node.is_removed()
        == (before.nodes[id].is_removed() or any deviation in deviations {
          deviation.target == id and says_unsupported(deviation.definition.statement)
        })
  }
}

fn apply_each(edit tree: Tree, deviations: [Deviation], repeats: Repeats) {
  proved require every deviation in deviations { deviation.target < tree.nodes.size }
  claim if succeeds { are_applied(deviations, old tree, tree) }
  claim if succeeds {
    every id, node in tree.nodes {
      node.details.set_aside == (old tree).nodes[id].details.set_aside
    }
  }

  for at, deviation in deviations {
    invariant are_applied(deviations[..at], old tree, tree)

    tree.set_details(deviation.target, deviated(tree.nodes[deviation.target], deviation, repeats))
  }
}

// Returns the node's details once the deviation has been applied.
fn deviated(target: Node, deviation: Deviation, repeats: Repeats) -> Details {
  claim if succeeds {
    result.keeps(target.details)
      and result.conditions == target.details.conditions
      and result.set_aside == target.details.set_aside
  }

  claim if succeeds {
    (result.removed_by.size > 0)
      == (target.is_removed() or says_unsupported(deviation.definition.statement))
  }

  var node = copy target
  deviates = deviation.definition.statement.all(:deviate)
  for at, statement in deviates {
    invariant node.is_removed()
      == (target.is_removed() or any done in 0..at { deviates[done].argument == "not-supported" })

    if statement.argument == "not-supported" {
      node.details.removed_by.push(deviation.definition.statement)
      continue
    }

    how = Deviate.from_name(statement.argument) else panic("the grammar allows no other")
    children = statement.children.filter(
      property => not repeats.has((deviation.definition.unit.root.argument, property.place))
    )
    node.details = amend.deviated(node, statement.with_children(children), how)
  }

  node.details
}

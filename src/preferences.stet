// Decides what --prefer sets aside, and what stands. A deviation gives way if its module isn't
// preferred, and a preferred module deviates the same node.
import ./edits { Edit, share_property, unmatched }
import ./modules { Modules, Unit }
import ./syntax { Statement }
import ./targets { Deviation, edits_in, says_config, says_unsupported }
import ./tree { Id }

// What becomes of the deviations. With no module preferred, all that they say stands.
pub data Ruling {
  // The edits that stand, in the order that they're applied.
  edits: List<Edit>,
  // The deviations whose not-supported stands, once for each time that they're a reason.
  removals: List<Deviation>,
  // The deviations that say something that doesn't stand.
  set_aside: List<Deviation>,
  // The edits that are set aside with no preferred edit of their property, and so need a warning.
  dropped: List<Edit>,
}

pub fn decide(deviations: [Deviation], all: Modules) -> Ruling {
  claim result.edits == edits_in(deviations).filter(each => edit_stands(each, deviations, all))
  claim every each: Deviation {
    result.removals.has(each) == (deviations.has(each) and removal_stands(each, deviations, all))
  }

  claim every each: Deviation {
    result.set_aside.has(each) == (deviations.has(each) and is_set_aside(each, deviations, all))
  }

  claim every each: Edit {
    result.dropped.has(each) == is_dropped(each, edits_in(deviations), deviations, all)
  }

  // A preference never brings back a node that any module declares not supported.
  claim every each in deviations {
    if says_unsupported(each.definition.statement) {
      any removal in result.removals { removal.target == each.target }
    }
  }

  claim every each in result.edits {
    any deviation in deviations { deviation.target == each.subject.target }
  }

  preferences = Preferences(deviations, all)
  edits = edits_in(deviations)
  prove every each in edits {
    preferences.keeps(each) == edit_stands(each, deviations, all)
  }

  proof filter_same(
    edits,
    each => preferences.keeps(each),
    each => edit_stands(each, deviations, all),
  )
  prove every each in deviations {
    if says_unsupported(each.definition.statement) {
      any other in deviations {
        other.target == each.target and removal_stands(other, deviations, all)
      }
    }
  } by {
    one_removal_stands(each, deviations, all)
  }

  Ruling {
    edits: edits.filter(each => preferences.keeps(each)),
    removals: preferences.removals(deviations),
    set_aside: deviations.filter(each => preferences.sets_aside(each)),
    dropped: preferences.dropped(edits),
  }
}

// The preferred modules, the nodes that they deviate, those whose config they deviate, and those
// that they declare not supported.
data Preferences { modules: Set<Text>, nodes: Set<Id>, configured: Set<Id>, removed: Set<Id> }

fn Preferences.new(deviations: [Deviation], all: Modules) -> Preferences {
  claim result.describes(deviations, all)

  configuring = deviations.filter(each => each.has_config())
  removing = deviations.filter(each => each.removes())
  prove every each in configuring {
    deviations.has(each) and says_config(each.definition.statement)
  }

  prove every each in deviations {
    if says_config(each.definition.statement) { configuring.has(each) }
  }

  prove every each in removing {
    deviations.has(each) and says_unsupported(each.definition.statement)
  }

  prove every each in deviations {
    if says_unsupported(each.definition.statement) { removing.has(each) }
  }

  Preferences {
    modules: all.preferred,
    nodes: preferred_targets(deviations, all),
    configured: preferred_targets(configuring, all),
    removed: preferred_targets(removing, all),
  }
}

// Returns the nodes that a preferred module deviates.
fn preferred_targets(deviations: [Deviation], all: Modules) -> Set<Id> {
  claim every id: Id {
    result.has(id) == any each in deviations { each.target == id and each.is_preferred(all) }
  }

  Set.of(deviations.filter(each => each.is_preferred(all)).map(each => each.target))
}

// Whether other modules' deviations of this node's config stand.
fn Preferences.keeps_config(self, id: Id) -> Bool { not @configured.has(id) }

// Whether this unit's deviations of this node give way.
fn Preferences.gives_way(self, id: Id, unit: Unit) -> Bool {
  @nodes.has(id) and not @modules.has(unit.module)
}

// Whether a property of this node stands even if its deviation gives way.
fn Preferences.spares(self, id: Id, property: Statement) -> Bool {
  property.keyword is :config and @keeps_config(id)
}

fn Preferences.keeps(self, each: Edit) -> Bool {
  not @gives_way(each.subject.target, each.unit) or @spares(each.subject.target, each.property)
}

// No preference can give the device a node that it lacks, so a not-supported that gives way is
// still a reason for the node's absence, unless the node is removed without it.
fn Preferences.removals(self, deviations: [Deviation]) -> List<Deviation> {
  claim every each: Deviation {
    result.has(each)
      == (deviations.has(each)
        and says_unsupported(each.definition.statement)
        and not @overrides_removal(each))
  }

  var removals = List<Deviation>()
  for at, deviation in deviations {
    invariant every each: Deviation {
      removals.has(each)
        == (deviations[..at].has(each)
          and says_unsupported(each.definition.statement)
          and not @overrides_removal(each))
    }

    if not deviation.removes() or @overrides_removal(deviation) { continue }

    // If it says not-supported twice, it's named twice, unless it gives way.
    times = if @gives_way(deviation.target, deviation.definition.unit) {
      1
    } else {
      deviation.removal_count()
    }

    removals += List.filled(times, deviation)
  }

  removals
}

// Whether a preferred module's not-supported takes the place of any in this deviation.
fn Preferences.overrides_removal(self, deviation: Deviation) -> Bool {
  @removed.has(deviation.target) and not @modules.has(deviation.definition.unit.module)
}

fn Preferences.sets_aside(self, deviation: Deviation) -> Bool {
  claim result
    == (@gives_way(deviation.target, deviation.definition.unit)
      and ((says_unsupported(deviation.definition.statement) and @overrides_removal(deviation))
        or loses_property(deviation.definition.statement, @keeps_config(deviation.target))))

  @gives_way(deviation.target, deviation.definition.unit)
    and ((deviation.removes() and @overrides_removal(deviation)) or not @spares_all(deviation))
}

fn Preferences.spares_all(self, deviation: Deviation) -> Bool {
  claim result
    == not loses_property(deviation.definition.statement, @keeps_config(deviation.target))

  deviation.definition.statement
    .all(:deviate)
    .all(deviate => deviate.children.all(property => @spares(deviation.target, property)))
}

fn Preferences.dropped(self, edits: [Edit]) -> List<Edit> {
  // A config is never dropped, since it's only set aside for another.
  unmatched(
    edits.filter(each => @nodes.has(each.subject.target) and each.property.keyword is not :config),
    edits.filter(each => @modules.has(each.unit.module)),
  )
}

// A preferred module deviates this node.
spec fn has_preferred_deviation(id: Int, deviations: [Deviation], all: Modules) -> Bool {
  any other in deviations {
    other.target == id and all.preferred.has(other.definition.unit.module)
  }
}

spec fn gives_way(id: Int, unit: Unit, deviations: [Deviation], all: Modules) -> Bool {
  has_preferred_deviation(id, deviations, all) and not all.preferred.has(unit.module)
}

// No preferred module deviates this node's config.
spec fn config_stands(id: Int, deviations: [Deviation], all: Modules) -> Bool {
  not any other in deviations {
    other.target == id
      and all.preferred.has(other.definition.unit.module)
      and says_config(other.definition.statement)
  }
}

// An edit that gives way stands only if it's a config, and no preferred module deviates that.
pub spec fn edit_stands(each: Edit, deviations: [Deviation], all: Modules) -> Bool {
  not gives_way(each.subject.target, each.unit, deviations, all)
    or (each.property.keyword is :config and config_stands(each.subject.target, deviations, all))
}

// A not-supported is set aside only for a preferred module's not-supported.
spec fn removal_stands(deviation: Deviation, deviations: [Deviation], all: Modules) -> Bool {
  says_unsupported(deviation.definition.statement)
    and (all.preferred.has(deviation.definition.unit.module) or not any other in deviations {
      other.target == deviation.target
        and all.preferred.has(other.definition.unit.module)
        and says_unsupported(other.definition.statement)
    })
}

proof fn one_removal_stands(deviation: Deviation, deviations: [Deviation], all: Modules) {
  require deviations.has(deviation) and says_unsupported(deviation.definition.statement)

  claim any other in deviations {
    other.target == deviation.target and removal_stands(other, deviations, all)
  }
}

// The deviation gives way, and loses a property or its not-supported by that.
pub spec fn is_set_aside(deviation: Deviation, deviations: [Deviation], all: Modules) -> Bool {
  statement = deviation.definition.statement
  gives_way(deviation.target, deviation.definition.unit, deviations, all)
    and (loses_property(statement, config_stands(deviation.target, deviations, all))
      or (says_unsupported(statement) and not removal_stands(deviation, deviations, all)))
}

pub spec fn loses_property(deviation: Statement, keeps_config: Bool) -> Bool {
  opaque

  any deviate in deviation.all(:deviate) {
    any property in deviate.children { not keeps_config or property.keyword is not :config }
  }
}

// On a node that a preferred module deviates, one of the edits is dropped just if it isn't a
// config, and no preferred module edits that property.
pub spec fn is_dropped(each: Edit, edits: [Edit], deviations: [Deviation], all: Modules) -> Bool {
  edits.has(each)
    and has_preferred_deviation(each.subject.target, deviations, all)
    and each.property.keyword is not :config
    and not any other in edits {
      all.preferred.has(other.unit.module) and share_property(each, other)
    }
}

spec fn Preferences.describes(self, deviations: [Deviation], all: Modules) -> Bool {
  identical(@modules, all.preferred) and every id: Id {
    @nodes.has(id) == (any each in deviations { each.target == id and each.is_preferred(all) })
      and @keeps_config(id) == config_stands(id, deviations, all)
      and @removed.has(id) == any each in deviations {
        each.target == id and each.is_preferred(all) and says_unsupported(each.definition.statement)
      }
  }
}

// All that the command does between reading its files and printing.
import ./deviations
import ./edits { Edit }
import ./effective { Fields, Library }
import ./expand
import ./explain
import ./features { Features }
import ./lint
import ./lookup { Query }
import ./modules { Modules, Source }
import ./outline
import ./presence { Profile }
import ./syntax { Problem }
import ./targets
import ./tree { Tree }

pub data Report { text: Text, warnings: List<Problem>, has_undefined_path: Bool = false }

// Explains the fields that `queries` name, or draws the tree if there are none.
pub fn make(
  sources: [Source],
  feature_lists: [Source],
  queries: [Query],
  import_only: [Text] = [],
  preferred: [Text] = [],
  shows_types: Bool = false,
) -> Report {
  // With this, even the choice of which problem to report is the same for any order.
  make_from_sorted(
    sources.sorted(),
    feature_lists,
    queries,
    import_only.sorted(),
    preferred.sorted(),
    shows_types,
  )
}

pub proof fn order_is_ignored(
  one: [Source],
  other: [Source],
  lists: [Source],
  queries: [Query],
  one_marks: [Text],
  other_marks: [Text],
  one_preferred: [Text],
  other_preferred: [Text],
  shows_types: Bool,
) {
  require is_permutation(one, other) and is_permutation(one_marks, other_marks)
  require is_permutation(one_preferred, other_preferred)

  claim if outcome(one, lists, queries, one_marks, one_preferred, shows_types) returns first {
    if outcome(other, lists, queries, other_marks, other_preferred, shows_types) returns second {
      first == second
    }
  }

  prove identical(one.sorted(), other.sorted())
  prove identical(one_marks.sorted(), other_marks.sorted())
  prove identical(one_preferred.sorted(), other_preferred.sorted())
}

type Outcome = made(Report) | refused(Problem)

// Lets a claim compare two runs, even if they fail.
fn outcome(
  sources: [Source],
  feature_lists: [Source],
  queries: [Query],
  import_only: [Text],
  preferred: [Text],
  shows_types: Bool,
) -> Outcome {
  made = make(sources, feature_lists, queries, import_only, preferred, shows_types) catch problem {
    return :refused(problem)
  }

  :made(made)
}

// The tree's removed nodes are just those that a deviation declares not supported.
spec fn follows_deviations(tree: Tree, all: Modules) -> Bool {
  every id, node in tree.nodes {
    node.is_removed() == targets.is_declared_unsupported(all, tree, id)
  }
}

// Returns the tree, and the edits that --prefer dropped.
fn deviated_tree(all: Modules) -> (Tree, List<Edit>) {
  claim if succeeds { follows_deviations(result.0, all) }

  var tree = expand.expand(all)
  spec expanded = tree
  dropped = deviations.apply(edit tree, all)
  prove every id in 0..tree.nodes.size {
    targets.is_declared_unsupported(all, tree, id)
      == targets.is_declared_unsupported(all, expanded, id)
  } by {
    targets.follow_shape(all, tree, expanded, id)
  }

  (tree, dropped)
}

fn profile_of(all: Modules, device: Features) -> Profile {
  claim result.features == device.supported and result.import_only == all.import_only

  Profile { features: device.supported, import_only: all.import_only }
}

fn make_from_sorted(
  sources: [Source],
  feature_lists: [Source],
  queries: [Query],
  import_only: [Text],
  preferred: [Text],
  shows_types: Bool,
) -> Report {
  // What's drawn or explained is the deviated tree of these modules, under this device's features.
  claim before outline.draw(drawn, ids, _) {
    last modules.load(loaded, marks, favorites) returned all
      and loaded == sources
      and marks == import_only
      and favorites == preferred
      and last features.resolve(resolved, lists) returned device
      and identical(resolved, all)
      and lists == feature_lists
      and follows_deviations(drawn, all)
      and every id in 0..drawn.nodes.size {
        ids.has(id) == presence.is_shown(drawn, id, profile_of(all, device))
      }
  }

  // With or without types, the same rows are drawn in the same order.
  claim before outline.draw(drawn, ids, _) {
    last modules.load(_, _, _) returned all
      and last features.resolve(_, _) returned device
      and ids == presence.rows(drawn, profile_of(all, device))
  }

  // Types are followed for just the nodes that are shown, with this device's modules and features.
  claim before effective.fields(typed, is_shown, library) {
    shows_types
      and last modules.load(_, _, _) returned all
      and last features.resolve(_, _) returned device
      and follows_deviations(typed, all)
      and identical(library.all, all)
      and identical(library.supported, device.supported)
      and every id in 0..typed.nodes.size {
        is_shown[id] == presence.is_shown(typed, id, profile_of(all, device))
      }
  }

  // No row is a node of a module that's only imported, or is under one.
  claim before outline.draw(drawn, ids, _) {
    every id in ids {
      every above, node in drawn.nodes {
        if drawn.is_within(id, above) { not import_only.has(node.name.module) }
      }
    }
  }

  claim before explain.node(explained, id, used, used_profile, is_drawn, _) {
    last modules.load(_, _, _) returned all
      and follows_deviations(explained, all)
      and last features.resolve(_, _) returned device
      and identical(used, device)
      and identical(used_profile, profile_of(all, device))
      and is_drawn == presence.is_shown(explained, id, used_profile)
  }

  all = modules.load(sources, import_only, preferred)
  device = features.resolve(all, feature_lists)
  (tree, dropped) = deviated_tree(all)
  profile = profile_of(all, device)
  has_row = presence.shown(tree, profile)
  fields: Fields = if shows_types {
    effective.fields(tree, has_row, Library(all, device.supported))
  } else {
    Map()
  }

  warnings = all.revision_warnings()
    + all.option_warnings()
    + device.warnings
    + lint.dropped_properties(tree, dropped, profile)
    + lint.dangling_names(tree, all, has_row)
    + lint.empty_choices(tree, has_row)
    + lint.missing_modules(fields, all)
    + lint.stranded_defaults(tree, fields)
  if queries.is_empty() {
    return Report { text: outline.draw(tree, presence.rows(tree, profile), fields), warnings }
  }

  var paragraphs = List<Text>(), has_undefined_path = false
  for query in queries {
    match lookup.find(tree, all, query) {
      :found(ids) =>
        paragraphs += ids.map(id => explain.node(tree, id, device, profile, has_row[id], fields))
      :stuck(missing, reached) => {
        paragraphs.push(explain.undefined(tree, all, query, missing, reached))
        has_undefined_path = true
      }
    }
  }

  Report { text: paragraphs.join("\n"), warnings, has_undefined_path }
}

// All that the command does between reading its files and printing.
import ./deviations
import ./edits { Edit }
import ./effective { Fields, Library }
import ./expand
import ./explain
import ./features { Features }
import ./lint
import ./lookup { Query }
import ./modules { Modules, Source }
import ./outline
import ./presence { Profile }
import ./syntax { Problem }
import ./targets
import ./tree { Tree }

// What one run is given, and what it's asked.
pub data Request {
  sources: List<Source>,
  feature_lists: List<Source> = [],
  import_only: List<Text> = [],
  preferred: List<Text> = [],
  queries: List<Query> = [],
  shows_types: Bool = false,
}

pub data Report { text: Text, warnings: List<Problem>, has_undefined_path: Bool = false }

// Explains the fields that the queries name, or draws the tree if there are none.
pub fn make(request: Request) -> Report { make_from_sorted(request.sorted()) }

// With this, even the choice of which problem to report is the same for any order.
fn Request.sorted(self) -> Request {
  Request {
    ..self,
    sources: @sources.sorted(),
    import_only: @import_only.sorted(),
    preferred: @preferred.sorted(),
  }
}

fn make_from_sorted(request: Request) -> Report {
  // What's drawn or explained is the deviated tree of these modules, under this device's features.
  claim before outline.draw(drawn, ids, _) {
    last modules.load(sources, import_only, preferred) returned all
      and sources == request.sources
      and import_only == request.import_only
      and preferred == request.preferred
      and last features.resolve(resolved, feature_lists) returned device
      and identical(resolved, all)
      and feature_lists == request.feature_lists
      and follows_deviations(drawn, all)
      and every id in 0..drawn.nodes.size {
        ids.has(id) == presence.is_shown(drawn, id, profile_of(all, device))
      }
  }

  // With or without types, the same rows are drawn in the same order.
  claim before outline.draw(drawn, ids, _) {
    last modules.load(_, _, _) returned all
      and last features.resolve(_, _) returned device
      and ids == presence.rows(drawn, profile_of(all, device))
  }

  // Types are followed for just the nodes that are shown, with this device's modules and features.
  claim before effective.fields(typed, is_shown, library) {
    request.shows_types
      and last modules.load(_, _, _) returned all
      and last features.resolve(_, _) returned device
      and follows_deviations(typed, all)
      and identical(library.all, all)
      and identical(library.supported, device.supported)
      and every id in 0..typed.nodes.size {
        is_shown[id] == presence.is_shown(typed, id, profile_of(all, device))
      }
  }

  // No row is a node of a module that's only imported, or is under one.
  claim before outline.draw(drawn, ids, _) {
    every id in ids {
      every above, node in drawn.nodes {
        if drawn.is_within(id, above) { not request.import_only.has(node.name.module) }
      }
    }
  }

  claim before explain.node(explained, id, used, used_profile, is_shown, _) {
    last modules.load(_, _, _) returned all
      and follows_deviations(explained, all)
      and last features.resolve(_, _) returned device
      and identical(used, device)
      and identical(used_profile, profile_of(all, device))
      and is_shown == presence.is_shown(explained, id, used_profile)
  }

  model = Model(request)
  warnings = model.warnings()
  if request.queries.is_empty() { return Report { text: model.drawing(), warnings } }

  (text, has_undefined_path) = model.explanations(request.queries)
  Report { text, warnings, has_undefined_path }
}

// All that's worked out about the device's tree, before any of it is put into words.
type Model {
  all: Modules,
  device: Features,
  tree: Tree,
  dropped: List<Edit>,
  profile: Profile,
  is_shown: List<Bool>,
  // This is empty without --types.
  fields: Fields,
}

fn Model.new(request: Request) -> Model {
  all = modules.load(
    request.sources,
    import_only: request.import_only,
    preferred: request.preferred,
  )
  device = features.resolve(all, request.feature_lists)
  (tree, dropped) = deviated_tree(all)
  profile = profile_of(all, device)
  is_shown = presence.shown(tree, profile)
  fields: Fields = if request.shows_types {
    effective.fields(tree, is_shown, Library(all, device.supported))
  } else {
    Map()
  }

  Model { all, device, tree, dropped, profile, is_shown, fields }
}

fn Model.warnings(self) -> List<Problem> {
  @all.revision_warnings()
    + @all.option_warnings()
    + @device.warnings
    + lint.dropped_properties(@tree, @dropped, @profile)
    + lint.dangling_names(@tree, @all, @is_shown)
    + lint.empty_choices(@tree, @is_shown)
    + lint.missing_modules(@fields, @all)
    + lint.stranded_defaults(@tree, @fields)
}

fn Model.drawing(self) -> Text { outline.draw(@tree, presence.rows(@tree, @profile), @fields) }

// Returns a paragraph for each field that the queries name, and whether any query names none.
fn Model.explanations(self, queries: [Query]) -> (Text, Bool) {
  var paragraphs = List<Text>(), has_undefined_path = false
  for query in queries {
    match lookup.find(@tree, @all, query) {
      :found(ids) => paragraphs += ids.map(
        id => explain.node(@tree, id, @device, @profile, @is_shown[id], @fields)
      )
      :stuck(missing, reached) => {
        paragraphs.push(explain.undefined(@tree, @all, query, missing, reached))
        has_undefined_path = true
      }
    }
  }

  (paragraphs.join("\n"), has_undefined_path)
}

// Returns the tree, and the edits that --prefer dropped.
fn deviated_tree(all: Modules) -> (Tree, List<Edit>) {
  claim if succeeds { follows_deviations(result.0, all) }

  var tree = expand.expand(all)
  spec expanded = tree
  dropped = deviations.apply(edit tree, all)
  prove every id in 0..tree.nodes.size {
    targets.is_declared_unsupported(all, tree, id)
      == targets.is_declared_unsupported(all, expanded, id)
  } by {
    targets.follow_shape(all, tree, expanded, id)
  }

  (tree, dropped)
}

// The tree's removed nodes are just those that a deviation declares not supported.
spec fn follows_deviations(tree: Tree, all: Modules) -> Bool {
  every id, node in tree.nodes {
    node.is_removed() == targets.is_declared_unsupported(all, tree, id)
  }
}

fn profile_of(all: Modules, device: Features) -> Profile {
  claim result.features == device.supported and result.import_only == all.import_only

  Profile { features: device.supported, import_only: all.import_only }
}

pub proof fn order_is_ignored(one: Request, other: Request) {
  require is_permutation(one.sources, other.sources)
  require is_permutation(one.import_only, other.import_only)
  require is_permutation(one.preferred, other.preferred)
  require other == Request {
    ..one,
    sources: other.sources,
    import_only: other.import_only,
    preferred: other.preferred,
  }

  claim if outcome(one) returns first {
    if outcome(other) returns second { first == second }
  }

  prove identical(one.sources.sorted(), other.sources.sorted())
  prove identical(one.import_only.sorted(), other.import_only.sorted())
  prove identical(one.preferred.sorted(), other.preferred.sorted())
}

type Outcome = made(Report) | refused(Problem)

// Lets a claim compare two runs, even if they fail.
fn outcome(request: Request) -> Outcome {
  made = make(request) catch problem { return :refused(problem) }
  :made(made)
}

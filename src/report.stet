// All that the command does between reading its files and printing.
import ./deviations
import ./expand
import ./explain
import ./features
import ./lint
import ./lookup { Query }
import ./modules { Modules, Source }
import ./outline
import ./presence
import ./syntax { Problem }
import ./tree { Tree }

pub data Report { text: Text, warnings: List<Problem>, has_undefined_path: Bool = false }

// Explains the fields that `queries` name, or draws the tree if there are none.
pub fn make(sources: [Source], feature_lists: [Source], queries: [Query]) -> Report {
  // With this, even the choice of which problem to report is the same for any order.
  make_from_sorted(sources.sorted(), feature_lists, queries)
}

pub proof fn order_is_ignored(one: [Source], other: [Source], lists: [Source], queries: [Query]) {
  require is_permutation(one, other)

  claim if outcome(one, lists, queries) returns first {
    if outcome(other, lists, queries) returns second { first == second }
  }

  prove identical(one.sorted(), other.sorted())
}

type Outcome = made(Report) | refused(Problem)

// Lets a claim compare two runs, even if they fail.
fn outcome(sources: [Source], feature_lists: [Source], queries: [Query]) -> Outcome {
  made = make(sources, feature_lists, queries) catch problem { return :refused(problem) }
  :made(made)
}

// The tree's removed nodes are just those that a deviation declares not supported.
spec fn follows_deviations(tree: Tree, all: Modules) -> Bool {
  every id, node in tree.nodes {
    node.is_removed() == deviations.is_declared_unsupported(all, tree, id)
  }
}

fn deviated_tree(all: Modules) -> Tree {
  claim if succeeds { follows_deviations(result, all) }

  var tree = expand.expand(all)
  spec expanded = tree
  deviations.apply(edit tree, all)
  prove every id in 0..tree.nodes.size {
    deviations.is_declared_unsupported(all, tree, id)
      == deviations.is_declared_unsupported(all, expanded, id)
  } by {
    deviations.targets_follow_shape(all, tree, expanded, id)
  }

  tree
}

fn make_from_sorted(sources: [Source], feature_lists: [Source], queries: [Query]) -> Report {
  // What's drawn or explained is the deviated tree of these modules, under this device's features.
  claim before outline.draw(drawn, ids) {
    last modules.load(loaded) returned all
      and loaded == sources
      and last features.resolve(resolved, lists) returned device
      and identical(resolved, all)
      and lists == feature_lists
      and follows_deviations(drawn, all)
      and every id in 0..drawn.nodes.size {
        ids.has(id) == presence.is_shown(drawn, id, device.supported)
      }
  }

  claim before explain.node(explained, id, used, is_drawn) {
    last modules.load(_) returned all
      and follows_deviations(explained, all)
      and last features.resolve(_, _) returned device
      and identical(used, device)
      and is_drawn == presence.is_shown(explained, id, device.supported)
  }

  all = modules.load(sources)
  device = features.resolve(all, feature_lists)
  tree = deviated_tree(all)
  has_row = presence.shown(tree, device.supported)
  warnings = all.revision_warnings() + device.warnings + lint.dangling_names(tree, all, has_row)
  if queries.is_empty() {
    return Report { text: outline.draw(tree, presence.rows(tree, device.supported)), warnings }
  }

  var paragraphs = List<Text>(), has_undefined_path = false
  for query in queries {
    match lookup.find(tree, all, query) {
      :found(ids) => paragraphs += ids.map(id => explain.node(tree, id, device, has_row[id]))
      :stuck(missing, reached) => {
        paragraphs.push(explain.undefined(tree, all, query, missing, reached))
        has_undefined_path = true
      }
    }
  }

  Report { text: paragraphs.join("\n"), warnings, has_undefined_path }
}

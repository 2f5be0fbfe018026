// All that the command does between reading its files and printing.
import ./deviations
import ./expand
import ./explain
import ./features
import ./lint
import ./lookup { Query }
import ./modules { Source }
import ./outline
import ./presence
import ./syntax { Problem }

pub data Report { text: Text, warnings: List<Problem>, has_undefined_path: Bool = false }

// Explains the fields that `queries` name, or draws the tree if there are none.
pub fn make(sources: [Source], feature_lists: [Source], queries: [Query]) -> Report {
  // With this, even the choice of which problem to report is the same for any order.
  make_from_sorted(sources.sorted(), feature_lists, queries)
}

pub proof fn order_is_ignored(one: [Source], other: [Source], lists: [Source], queries: [Query]) {
  require is_permutation(one, other)

  claim if outcome(one, lists, queries) returns first {
    if outcome(other, lists, queries) returns second { first == second }
  }

  prove identical(one.sorted(), other.sorted())
}

type Outcome = made(Report) | refused(Problem)

// Lets a claim compare two runs, even if they fail.
fn outcome(sources: [Source], feature_lists: [Source], queries: [Query]) -> Outcome {
  made = make(sources, feature_lists, queries) catch problem { return :refused(problem) }
  :made(made)
}

fn make_from_sorted(sources: [Source], feature_lists: [Source], queries: [Query]) -> Report {
  all = modules.load(sources)
  device = features.resolve(all, feature_lists)
  var tree = expand.expand(all)
  deviations.apply(edit tree, all)
  warnings = all.revision_warnings()
    + device.warnings
    + lint.dangling_names(tree, all, presence.shown(tree, device.supported))
  if queries.is_empty() {
    return Report { text: outline.draw(tree, presence.rows(tree, device.supported)), warnings }
  }

  var paragraphs = List<Text>(), has_undefined_path = false
  for query in queries {
    match lookup.find(tree, all, query) {
      :found(ids) => paragraphs += ids.map(id => explain.node(tree, id, device))
      :stuck(missing, reached) => {
        paragraphs.push(explain.undefined(tree, all, query, missing, reached))
        has_undefined_path = true
      }
    }
  }

  Report { text: paragraphs.join("\n"), warnings, has_undefined_path }
}

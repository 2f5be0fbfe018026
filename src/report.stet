// All that the command does between reading its files and printing.
import ./deviations
import ./expand
import ./explain
import ./features
import ./lint
import ./lookup { Query }
import ./modules { Source }
import ./outline
import ./presence
import ./syntax { Problem }

pub data Report { text: Text, warnings: List<Problem>, has_undefined_path: Bool = false }

// Explains the fields that `queries` name, or draws the tree if there are none.
pub fn make(sources: [Source], feature_lists: [Source], queries: [Query]) -> Report {
  all = modules.load(sources)
  device = features.resolve(all, feature_lists)
  var tree = expand.expand(all)
  deviations.apply(edit tree, all)
  warnings = all.revision_warnings()
    + device.warnings
    + lint.dangling_names(tree, presence.of(tree, device.supported))
  if queries.is_empty() {
    return Report { text: outline.draw(tree, presence.rows(tree, device.supported)), warnings }
  }

  var paragraphs = List<Text>(), has_undefined_path = false
  for query in queries {
    match lookup.find(tree, all, query) {
      :found(ids) => paragraphs += ids.map(id => explain.node(tree, id, device))
      :stuck(missing, reached) => {
        paragraphs.push(explain.undefined(tree, all, query, missing, reached))
        has_undefined_path = true
      }
    }
  }

  Report { text: paragraphs.join("\n"), warnings, has_undefined_path }
}

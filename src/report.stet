// All that the command does between reading its files and printing.
import ./deviations
import ./expand
import ./features
import ./modules { Source }
import ./outline
import ./presence
import ./syntax { Problem }

pub data Report { text: Text, warnings: List<Problem> }

pub fn make(sources: [Source], feature_lists: [Source]) -> Report {
  all = modules.load(sources)
  device = features.resolve(all, feature_lists)
  var tree = expand.expand(all)
  deviations.apply(edit tree, all)
  Report {
    text: outline.draw(tree, presence.rows(tree, device.supported)),
    warnings: all.revision_warnings() + device.warnings,
  }
}

// All that the command does between reading its files and printing.
import ./expand
import ./features
import ./modules { Source }
import ./outline
import ./presence
import ./syntax { Problem }

pub data Report { text: Text, warnings: List<Problem> }

pub fn make(sources: [Source], feature_lists: [Source]) -> Report {
  all = modules.load(sources)
  device = features.resolve(all, feature_lists)
  tree = expand.expand(all)
  Report {
    text: outline.draw(tree, presence.rows(tree, device.supported)),
    warnings: all.revision_warnings() + device.warnings,
  }
}

// All that the command does between reading its files and printing.
import ./expand
import ./modules { Source }
import ./outline
import ./syntax { Problem }

pub data Report { text: Text, warnings: List<Problem> }

pub fn make(sources: [Source]) -> Report {
  all = modules.load(sources)
  Report { text: outline.draw(expand.expand(all)), warnings: all.revision_warnings() }
}

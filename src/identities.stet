// Finds the identities that are derived from an identityref's bases (RFC 7950, section 7.18).
import ./modules { Definition, Modules, Name }
import ./syntax { Statement }
import ./typedefs { Gap }

// Nothing is checked until it's reached, since only present fields can cause trouble.
pub type Identities {
  by_name: Map<Name, List<Definition>> = Map(),
  // Those that have each name as a base of their own.
  children: Map<Name, List<Name>> = Map(),
}

pub fn Identities.new(all: Modules) -> Identities {
  var identities = Identities {}
  for identity in all.all(:identity) {
    identities.by_name.get_or_insert(identity.name(), []).push(identity)
    for base in identity.statement.all(:base) {
      // A base that isn't a name leads nowhere. It's refused if this identity is reached.
      parent = identity.unit.resolve(base.argument, base) catch _ { continue }
      identities.children.get_or_insert(parent, []).push(identity.name())
    }
  }

  identities
}

pub data Derived {
  // Sorted by module and then name. It's none if one of the bases is in a missing module.
  identities: List<Definition>?,
  gaps: List<Gap>,
}

// Returns what's derived from all the bases in the type statement of an identityref.
pub fn Identities.derived(self, written: Definition, all: Modules) -> Derived {
  bases = bases_of(written)
  families = bases.filter(base => all.has(base.name.module)).map(base => @descendants(base.name))
  members = families
    .flat_map(family => family.keys())
    .map(name => Mention { name, statement: @by_name[name][0].statement })
  gaps = @check_ancestry(bases + members, all)
  if families.size < bases.size { return Derived { identities: none, gaps } }

  first = families.first() else return Derived { identities: [], gaps }
  common = first.keys()
    .filter(name => families.all(family => family.has(name)))
    .sorted_by(name => (name.module[..], name.local[..]))
  Derived { identities: common.map(name => @by_name[name][0]), gaps }
}

// An identity's name, and a statement that has it.
data Mention { name: Name, statement: Frozen<Statement> }

fn bases_of(holder: Definition) -> List<Mention> {
  holder.statement.all(:base).map(statement => Mention {
    name: holder.unit.resolve(statement.argument, statement),
    statement,
  })
}

fn Identities.descendants(self, base: Name) -> Set<Name> {
  var found = Set<Name>(), pending: List<Name> = [base]
  while pending.pop() is some(parent) {
    for child in @children.get(parent) else continue {
      if found.add(child) { pending.push(child) }
    }
  }

  found
}

type Task = follow(Mention) | finish(Name)

// Follows these identities up through their bases, and returns the gaps that it comes to. It fails
// at a base that isn't defined, or that closes a loop.
fn Identities.check_ancestry(self, starts: [Mention], all: Modules) -> List<Gap> {
  var gaps = List<Gap>(), begun = Set<Name>(), finished = Set<Name>()
  var pending = starts.reversed().map(start => Task.follow(start))
  while pending.pop() is some(task) {
    match task {
      :finish(name) => finished.add(name)
      :follow(mention) if not all.has(mention.name.module) =>
        gaps.push(Gap { module: mention.name.module, needed_by: mention.statement })
      :follow(mention) => {
        if finished.has(mention.name) { continue }
        if not begun.add(mention.name) {
          fail mention.statement.problem("the identity {mention.name} ends up derived from itself")
        }

        pending.push(:finish(mention.name))
        for base in reverse bases_of(@find(mention)) { pending.push(:follow(base)) }
      }
    }
  }

  gaps
}

fn Identities.find(self, mention: Mention) -> Definition {
  name = mention.name
  found = @by_name.get(name)
    else fail mention.statement.problem("{name.module} has no identity named {name.local}")
  if found is [first, second, ..] {
    fail modules.defined_twice(second.statement, first.statement)
  }

  found[0]
}

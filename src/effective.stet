// Works out what each present leaf and leaf-list accepts on the device.
import ./identities { Identities }
import ./keywords { Keyword }
import ./modules { Definition, Modules, Name }
import ./ranges { Range }
import ./syntax { Place, Statement }
import ./tree { Id, Node, Tree }
import ./typedefs { Chain, Gap, Typedefs }
import ./values { Listing, Omission, Values }

// All that a type's meaning depends on, apart from its own statement.
pub data Library {
  all: read Modules,
  supported: read Set<Name>,
  typedefs: Typedefs,
  identities: Identities,
}

pub fn Library.new(all: Modules, supported: Set<Name>) -> Library {
  Library { all, supported, typedefs: Typedefs(all), identities: Identities(all) }
}

pub data Type {
  // The built-in type's name, or the last that was reached before a gap.
  name: Text,
  form: Form,
  range: Range?,
  length: Range?,
  // These two leave out those of a union's members.
  typedefs: List<Frozen<Statement>>,
  gaps: List<Gap>,
}

pub type Form =
  | plain
  | enumeration(Values)
  | bits(Values)
  | identityref(Values)
  | leafref(Text)
  | union(List<Type>)

pub fn Type.left_out(self) -> List<Omission> {
  match @form {
    :enumeration(own) | :bits(own) | :identityref(own) => own.left_out
    :plain | :leafref(_) | :union(_) => []
  }
}

// Returns the type and its members at any depth, in the order that they were followed.
pub fn Type.with_members(self) -> List<read Type> {
  var found = List<read Type>(), pending: List<read Type> = [self]
  while pending.pop() is some(next) {
    found.push(next)
    if next.form is :union(members) {
      for member in reverse members { pending.push(member) }
    }
  }

  found
}

pub data Field { type: Type, units: Frozen<Statement>?, defaults: List<Frozen<Statement>> }

pub type Fields = Map<Id, Field>

// Returns an entry for each leaf and leaf-list that's shown.
pub fn fields(tree: Tree, is_shown: [Bool], library: Library) -> Fields {
  require is_shown.size == tree.nodes.size
  claim if succeeds {
    every id, node in tree.nodes {
      result.has(id) == (is_shown[id] and node.kind is :leaf | :leaf_list)
    }
  }

  // What a field accepts depends on no other node, but for whether its list names it as a key.
  claim if succeeds {
    every id, entry in result {
      id < tree.nodes.size
        and field(tree.nodes[id], tree.is_key(tree.nodes[id]), library) returns own
        and entry == own
    }
  }

  var found: Fields = Map()
  for id, node in tree.nodes {
    if is_shown[id] and node.kind is :leaf | :leaf_list {
      found[id] = field(node, tree.is_key(node), library)
    }
  }

  found
}

fn field(node: Node, is_key: Bool, library: Library) -> Field {
  written = node.property(:type) else panic("a type is required, and can't be deleted")
  resolved = resolve(written, library, []) catch TooDeep {
    fail written.problem("this type's unions are nested too deeply")
  }

  var defaults = node.details.all(:default)
  if defaults.is_empty()
      and not is_key
      and not is_required(node)
      and resolved.inherited(:default) is some(default) {
    defaults.push(default)
  }

  units = node.details.all(:units).first() else resolved.inherited(:units)
  Field { type: resolved, units, defaults }
}

// A count is only read as digits, since it may be too large for an Int.
fn is_required(node: Node) -> Bool {
  node.values(:mandatory).has("true")
    or node.values(:min_elements).any(count => count.bytes.any(digit => digit != '0'))
}

fn Type.inherited(self, keyword: Keyword) -> Frozen<Statement>? {
  @typedefs.flat_map(typedef => typedef.all(keyword)).first()
}

// `unions` holds the type statements of the unions that this type is a member of, at any depth.
fn resolve(written: Frozen<Statement>, library: Library, unions: [Place]) -> Type {
  max_depth 1000

  chain = library.typedefs.follow(written, library.all)
  if unions.has(chain.furthest().place) { fail typedefs.cycle(written) }

  var gaps: List<Gap> = if chain.gap is some(gap) { [gap] } else { [] }
  form = form_of(chain, library, unions, edit gaps)
  Type {
    name: chain.furthest().argument,
    form,
    range: ranges.nearest(chain.all(:range)),
    length: ranges.nearest(chain.all(:length)),
    typedefs: chain.typedefs,
    gaps,
  }
}

fn form_of(chain: Chain, library: Library, unions: [Place], edit gaps: List<Gap>) -> Form {
  // Before a gap, only the values that were found can say what kind of type it is.
  has_gap = chain.gap is not none
  furthest = chain.furthest()
  match furthest.argument {
    "enumeration" => :enumeration(listed_in(chain, :enum, library))
    "bits" => :bits(listed_in(chain, :bit, library))
    "identityref" => {
      written = Definition { statement: furthest, unit: library.typedefs.unit_of(furthest) }
      derived = library.identities.derived(written, library.all)
      gaps += derived.gaps
      found = derived.identities else return :plain
      :identityref(values.of_identities(found, library.all, library.supported))
    }
    "leafref" if furthest.child(:path) is some(path) => :leafref(path.argument)
    "union" => {
      within = unions + [furthest.place]
      :union(furthest.all(:type).map(member => resolve(member, library, within)))
    }
    _ if has_gap and not chain.all(:enum).is_empty() =>
      :enumeration(listed_in(chain, :enum, library))
    _ if has_gap and not chain.all(:bit).is_empty() => :bits(listed_in(chain, :bit, library))
    else => :plain
  }
}

fn listed_in(chain: Chain, keyword: Keyword, library: Library) -> Values {
  lists = chain.types.filter(written => written.child(keyword) is not none).map(written => {
    unit = library.typedefs.unit_of(written)
    Listing {
      written,
      values: written.all(keyword).map(statement => Definition { statement, unit }),
    }
  })

  values.of_lists(lists, library.all, library.supported)
}

// YANG's keywords, and the grammar of where each may stand (RFC 7950, section 14).

// What has to follow a keyword.
pub type Form = nothing | identifier | boolean | count | limit | deviate | status | any_text

pub table Keyword  | text: Str          | form: Form = :any_text | may_repeat: Bool = false {
  action           | "action"           | :identifier            | true
  anydata          | "anydata"          | :identifier            | true
  anyxml           | "anyxml"           | :identifier            | true
  argument         | "argument"
  augment          | "augment"          | _                      | true
  base             | "base"             | _                      | true
  belongs_to       | "belongs-to"       | :identifier
  bit              | "bit"              | _                      | true
  case             | "case"             | :identifier            | true
  choice           | "choice"           | :identifier            | true
  config           | "config"           | :boolean
  contact          | "contact"
  container        | "container"        | :identifier            | true
  default          | "default"
  description      | "description"
  deviate          | "deviate"          | :deviate               | true
  deviation        | "deviation"        | _                      | true
  enum             | "enum"             | _                      | true
  error_app_tag    | "error-app-tag"
  error_message    | "error-message"
  extension        | "extension"        | :identifier            | true
  feature          | "feature"          | :identifier            | true
  fraction_digits  | "fraction-digits"
  grouping         | "grouping"         | :identifier            | true
  identity         | "identity"         | :identifier            | true
  if_feature       | "if-feature"       | _                      | true
  import           | "import"           | :identifier            | true
  include          | "include"          | :identifier            | true
  input            | "input"            | :nothing
  key              | "key"
  leaf             | "leaf"             | :identifier            | true
  leaf_list        | "leaf-list"        | :identifier            | true
  length           | "length"
  list             | "list"             | :identifier            | true
  mandatory        | "mandatory"        | :boolean
  max_elements     | "max-elements"     | :limit
  min_elements     | "min-elements"     | :count
  modifier         | "modifier"
  module           | "module"           | :identifier
  must             | "must"             | _                      | true
  namespace        | "namespace"
  notification     | "notification"     | :identifier            | true
  ordered_by       | "ordered-by"
  organization     | "organization"
  output           | "output"           | :nothing
  path             | "path"
  pattern          | "pattern"          | _                      | true
  position         | "position"
  prefix           | "prefix"           | :identifier
  presence         | "presence"
  range            | "range"
  reference        | "reference"
  refine           | "refine"           | _                      | true
  require_instance | "require-instance" | :boolean
  revision         | "revision"         | _                      | true
  revision_date    | "revision-date"
  rpc              | "rpc"              | :identifier            | true
  status           | "status"           | :status
  submodule        | "submodule"        | :identifier
  type             | "type"
  typedef          | "typedef"          | :identifier            | true
  unique           | "unique"           | _                      | true
  units            | "units"
  uses             | "uses"             | _                      | true
  value            | "value"
  when             | "when"
  yang_version     | "yang-version"
  yin_element      | "yin-element"      | :boolean
}

const by_text: Map<Text, Keyword> = Map.of(Keyword.all, keyword => ("{keyword.text}", keyword))

pub fn find(word: Str) -> Keyword? { by_text.get(word) }

pub const identifier_bytes =
  ascii_set_where(c => c is 'a'..='z' | 'A'..='Z' | '0'..='9' | '_' | '-' | '.')

pub fn is_identifier(word: Str) -> Bool {
  word.get(0) is some('a'..='z' | 'A'..='Z' | '_') and word.skip(0, identifier_bytes) == word.size
}

// Returns what the argument should have been, or none if it's fine.
pub fn Form.unmet_by(self, argument: Str?) -> Text? {
  text = argument else return if self is :nothing { none } else { "an argument" }
  is_count = not text.is_empty() and text.bytes.all(byte => byte.is_digit())
  match self {
    :nothing => "no argument"
    :identifier if not is_identifier(text) => "a name"
    :boolean if text != "true" and text != "false" => "true or false"
    :count if not is_count => "a whole number"
    :limit if not is_count and text != "unbounded" => "a whole number or unbounded"
    :deviate if text is not "not-supported" | "add" | "replace" | "delete" =>
      "not-supported, add, replace or delete"
    :status if text is not "current" | "deprecated" | "obsolete" =>
      "current, deprecated or obsolete"
    else => none
  }
}

// Whether the statement defines a node of the tree.
pub fn Keyword.is_node(self) -> Bool {
  @is_field() or self is :case | :rpc | :action | :notification | :input | :output
}

// Whether the statement describes the node that holds it.
pub fn Keyword.is_property(self) -> Bool {
  @is_note()
    or @is_bound()
    or self is :type | :units | :default | :config | :mandatory | :presence | :key | :unique
    or self is :ordered_by | :must | :when
}

fn Keyword.is_field(self) -> Bool {
  self is :container | :list | :leaf | :leaf_list | :choice | :anydata | :anyxml
}

fn Keyword.is_data(self) -> Bool { @is_field() or self is :uses }
fn Keyword.is_definition(self) -> Bool { self is :grouping | :typedef }
fn Keyword.is_operation(self) -> Bool { self is :action | :notification }
fn Keyword.is_note(self) -> Bool { self is :description | :reference | :status }
fn Keyword.is_common(self) -> Bool { @is_note() or self is :if_feature | :when }
fn Keyword.is_bound(self) -> Bool { self is :min_elements | :max_elements }
fn Keyword.is_inner(self) -> Bool { @is_data() or @is_definition() or @is_operation() }

fn Keyword.is_top_level(self) -> Bool {
  @is_data()
    or @is_definition()
    or self is :yang_version | :import | :include | :organization | :contact | :description
    or self is :reference | :revision | :extension | :feature | :identity | :augment | :rpc
    or self is :notification | :deviation
}

pub fn Keyword.may_hold(self, child: Keyword) -> Bool {
  match self {
    :module => child.is_top_level() or child is :namespace | :prefix
    :submodule => child.is_top_level() or child is :belongs_to
    :belongs_to => child is :prefix
    :import => child.is_note() or child is :prefix | :revision_date
    :include => child.is_note() or child is :revision_date
    :feature => child.is_note() or child is :if_feature
    :grouping => child.is_note() or child.is_inner()
    :container => child.is_common() or child.is_inner() or child is :config | :must | :presence
    :list => child.is_common()
      or child.is_inner()
      or child.is_bound()
      or child is :config | :must | :key | :unique | :ordered_by
    :leaf => child.is_common() or child is :config | :must | :type | :units | :default | :mandatory
    :leaf_list => child.is_common()
      or child.is_bound()
      or child is :config | :must | :type | :units | :default | :ordered_by
    :choice =>
      child.is_common() or child.is_field() or child is :case | :config | :default | :mandatory
    :case => child.is_common() or child.is_data()
    :anydata | :anyxml => child.is_common() or child is :config | :must | :mandatory
    :rpc | :action =>
      child.is_note() or child.is_definition() or child is :if_feature | :input | :output
    :input | :output => child.is_data() or child.is_definition() or child is :must
    :notification =>
      child.is_note() or child.is_data() or child.is_definition() or child is :if_feature | :must
    :uses => child.is_common() or child is :refine | :augment
    :refine => child.is_bound()
      or child is :description | :reference | :if_feature
      or child is :config | :must | :presence | :default | :mandatory
    :augment => child.is_common() or child.is_data() or child.is_operation() or child is :case
    :deviation => child is :description | :reference | :deviate
    :deviate => child.is_bound()
      or child is :config | :must | :type | :units | :default | :mandatory | :unique
    :typedef => child.is_note() or child is :type | :units | :default
    :type => child is :type | :range | :length | :pattern | :path | :require_instance | :enum | :bit
      or child is :base | :fraction_digits
    :enum | :bit | :identity => child.is_note() or child is :if_feature | :value | :position | :base
    :must | :range | :length | :pattern =>
      child.is_note() or child is :error_message | :error_app_tag | :modifier
    :extension => child.is_note() or child is :argument
    :argument => child is :yin_element
    :when | :revision => child.is_note()
    else => false
  }
}

// A node may have several musts and uniques, and a replace couldn't say which one it meant.
pub fn may_deviate(how: Str, property: Keyword) -> Bool {
  how != "not-supported" and not (how == "replace" and property is :must | :unique)
}

pub fn Keyword.may_hold_several(self, child: Keyword) -> Bool {
  match child {
    :type => self is :type
    :default => self is :leaf_list | :refine | :deviate
    else => child.may_repeat
  }
}

pub table required_child(keyword: Keyword) -> Keyword? {
  :module or :import or :belongs_to => :prefix
  :submodule                        => :belongs_to
  :leaf or :leaf_list               => :type
  :deviation                        => :deviate
  else                              => none
}

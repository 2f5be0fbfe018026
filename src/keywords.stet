// YANG's keywords, and the grammar of where each may stand (RFC 7950, section 14).

// What has to follow a keyword.
pub type Form = nothing | identifier | boolean | count | limit | any_text

pub table Keyword  | text: Str          | form: Form = :any_text | may_repeat: Bool = false {
  action           | "action"           | :identifier            | true
  anydata          | "anydata"          | :identifier            | true
  anyxml           | "anyxml"           | :identifier            | true
  argument         | "argument"
  augment          | "augment"          | _                      | true
  base             | "base"             | _                      | true
  belongs_to       | "belongs-to"       | :identifier
  bit              | "bit"              | _                      | true
  case             | "case"             | :identifier            | true
  choice           | "choice"           | :identifier            | true
  config           | "config"           | :boolean
  contact          | "contact"
  container        | "container"        | :identifier            | true
  default          | "default"          | _                      | true
  description      | "description"
  deviate          | "deviate"          | _                      | true
  deviation        | "deviation"        | _                      | true
  enum             | "enum"             | _                      | true
  error_app_tag    | "error-app-tag"
  error_message    | "error-message"
  extension        | "extension"        | :identifier            | true
  feature          | "feature"          | :identifier            | true
  fraction_digits  | "fraction-digits"
  grouping         | "grouping"         | :identifier            | true
  identity         | "identity"         | :identifier            | true
  if_feature       | "if-feature"       | _                      | true
  import           | "import"           | :identifier            | true
  include          | "include"          | :identifier            | true
  input            | "input"            | :nothing
  key              | "key"
  leaf             | "leaf"             | :identifier            | true
  leaf_list        | "leaf-list"        | :identifier            | true
  length           | "length"
  list             | "list"             | :identifier            | true
  mandatory        | "mandatory"        | :boolean
  max_elements     | "max-elements"     | :limit
  min_elements     | "min-elements"     | :count
  modifier         | "modifier"
  module           | "module"           | :identifier
  must             | "must"             | _                      | true
  namespace        | "namespace"
  notification     | "notification"     | :identifier            | true
  ordered_by       | "ordered-by"
  organization     | "organization"
  output           | "output"           | :nothing
  path             | "path"
  pattern          | "pattern"          | _                      | true
  position         | "position"
  prefix           | "prefix"           | :identifier
  presence         | "presence"
  range            | "range"
  reference        | "reference"
  refine           | "refine"           | _                      | true
  require_instance | "require-instance" | :boolean
  revision         | "revision"         | _                      | true
  revision_date    | "revision-date"
  rpc              | "rpc"              | :identifier            | true
  status           | "status"
  submodule        | "submodule"        | :identifier
  type             | "type"
  typedef          | "typedef"          | :identifier            | true
  unique           | "unique"           | _                      | true
  units            | "units"
  uses             | "uses"             | _                      | true
  value            | "value"
  when             | "when"
  yang_version     | "yang-version"
  yin_element      | "yin-element"      | :boolean
}

const by_text: Map<Text, Keyword> = Map.of(Keyword.all, keyword => ("{keyword.text}", keyword))

pub fn find(word: Str) -> Keyword? { by_text.get(word) }

const identifier_bytes =
  ascii_set_where(c => c is 'a'..='z' | 'A'..='Z' | '0'..='9' | '_' | '-' | '.')

pub fn is_identifier(word: Str) -> Bool {
  word.get(0) is some('a'..='z' | 'A'..='Z' | '_') and word.skip(0, identifier_bytes) == word.size
}

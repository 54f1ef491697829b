// Reads paths from text. README.md says what each part means.
//
//   text     = "nothing" | pattern | rule { ";" rule }
//   rule     = word "=" pattern
//   pattern  = branch { "|" branch }
//   branch   = sequence [ word ] | word
//   sequence = item { item }
//   item     = ( step | "(" [ sequence { "|" sequence } ] ")" ) { "*" }
//   step     = "?" | name | name "." ( "?" | name )
//
// A word that ends a branch could be a rule or a step. It's the rule if the text defines one.
import scan { Scanner }
import ./errors { Error, max_bracket_depth }
import ./node_set { Node }
import ./path_graph { Fields, Graph }
import ./shapes { FieldId, Shapes }

pub const name_bytes = ascii_set_where(c => c is 'a'..='z' | 'A'..='Z' | '0'..='9' | '_')

type Item = step(Fields?) | group(alternatives: List<List<Item>>) | repeated(Item)

data Rule { start: Node, first_mention: Size, is_defined: Bool = false }

type Reader {
  input: Scanner,
  known: read Shapes,
  graph: Graph = Graph {},
  rules: Map<Text, Rule> = Map(),
  // Includes the rules that are defined further on.
  rule_names: Set<Text> = Set(),
}

pub fn read_graph(text: Str, known: Shapes) -> Graph fails Error {
  if text.trim() == "nothing" { return Graph {} }
  var reader = Reader { input: scan.new(text), known }
  reader.read_text() catch TooDeep(_) { fail :too_complex }
  reader.graph
}

fn Reader.read_text(edit self) fails Error | TooDeep {
  end = @graph.add_node()
  if @is_at_word_before("=") {
    @rule_names = find_rule_names(@input)
    @read_rule(end)
    while @input.eat_token(";") { @read_rule(end) }
    @graph.starts = [@rules.value_at(0).start]
  } else {
    start = @graph.add_node()
    @read_pattern(start, end)
    @graph.starts = [start]
  }

  if @input.skip_to_token() is not none { fail @expected("| or the end of the pattern") }
  for name, rule in @rules {
    if not rule.is_defined { fail :bad_text(rule.first_mention, :unknown_rule(name)) }
  }
}

// The words that come before an equals sign, outside quotes.
fn find_rule_names(take input: Scanner) -> Set<Text> {
  var names = Set<Text>()
  while not input.is_at_end() {
    word = input.eat_word(name_bytes)
    if not word.is_empty() {
      if input.eat_token("=") { names.add(word) }
    } else if input.next() == '"' {
      _ = (input.eat_until('"'), input.next())
    }
  }

  names
}

fn Reader.read_rule(edit self, end: Node) fails Error | TooDeep {
  at = @position()
  name = @read_rule_name() else fail @expected("a rule's name")
  if not @input.eat_token("=") { fail @expected("an equals sign") }
  if @rules[name].is_defined { fail :bad_text(at, :rule_defined_twice(name)) }
  @rules[name].is_defined = true
  @read_pattern(@rules[name].start, end)
}

// A rule gets its node when it's first mentioned, which may be before it's defined.
fn Reader.read_rule_name(edit self) -> Text? {
  (first_mention, name) = (@position(), @input.eat_word(name_bytes))
  if name.is_empty() { return none }
  if not @rules.has(name) {
    @rules[name] = Rule { start: @graph.add_node(), first_mention }
  }

  name
}

fn Reader.read_pattern(edit self, start: Node, end: Node) fails Error | TooDeep {
  loop {
    items = @read_items(is_in_brackets: false)
    next = @read_rule_name().map(name => @rules[name].start)
    if items.is_empty() and next is none { fail @expected("a step") }
    add_sequence(edit @graph, start, items, next else end)
    if not @input.eat_token("|") { return }
  }
}

fn Reader.read_items(edit self, is_in_brackets: Bool) -> List<Item> fails Error | TooDeep {
  var items = List<Item>()
  while @is_at_item(is_in_brackets) {
    item: Item = if @input.eat_token("(") { @read_group() } else { :step(@read_step()) }
    var is_repeated = false
    while @input.eat_token("*") { is_repeated = true }
    items.push(if is_repeated { :repeated(item) } else { item })
  }

  items
}

fn Reader.read_group(edit self) -> Item fails Error | TooDeep {
  max_depth max_bracket_depth

  if @input.eat_token(")") { return :group([[]]) }
  var alternatives = List<List<Item>>()
  while alternatives.is_empty() or @input.eat_token("|") {
    items = @read_items(is_in_brackets: true)
    if items.is_empty() { fail @expected("a step") }
    alternatives.push(items)
  }

  if not @input.eat_token(")") { fail @expected("a step or a closing bracket") }
  :group(alternatives)
}

fn Reader.read_step(edit self) -> Fields? fails Error {
  if @input.eat_token("?") { return none }
  (at, name) = (@position(), @read_name())
  if @input.eat_token(".") { return @read_fields_of(name, at) }
  only_field(@known.all_fields_named(name), name, at)
}

// Reads what follows a shape's name and its dot.
fn Reader.read_fields_of(edit self, shape_name: Str, shape_at: Size) -> Fields fails Error {
  shape = match @known.shapes_named(shape_name) {
    [] => fail :bad_text(shape_at, :unknown_shape(shape_name))
    [only] => only
    else => fail :bad_text(shape_at, :ambiguous_name(shape_name))
  }

  layout = @known.layout(shape)
  if @input.eat_token("?") {
    return Fields { start: layout.first_field, end: layout.first_field + layout.field_ids }
  }

  (at, name) = (@position(), @read_name())
  if layout.is_array { fail :bad_text(at, :array_item(shape_name)) }
  only_field(@known.fields_named(shape, name), "{shape_name}.{name}", at)
}

fn only_field(fitting: [FieldId], name: Str, at: Size) -> Fields fails Error {
  match fitting {
    [] => fail :bad_text(at, :unknown_field(name))
    [only] => Fields.one(only)
    else => fail :bad_text(at, :ambiguous_name(name))
  }
}

fn Reader.read_name(edit self) -> Text fails Error {
  start = @position()
  var parts = List<Text>()

  // A doubled quote ends one part and begins the next.
  while @input.eat("\"") {
    parts.push(@input.eat_until('"'))
    if not @input.eat("\"") { fail :bad_text(start, :malformed("this quote to be closed")) }
  }

  if not parts.is_empty() { return parts.join("\"") }
  name = @input.eat_word(name_bytes)
  if name.is_empty() { fail @expected("a field's name or ?") }
  name
}

fn Reader.is_at_item(edit self, is_in_brackets: Bool) -> Bool {
  if @input.skip_to_token() is some('(' | '?' | '"') { return true }
  var ahead = copy @input
  (word, next) = (ahead.eat_word(name_bytes), ahead.skip_to_token())
  if word.is_empty() { return false }
  if next == '.' { return true }

  // If the word names both a rule and a field, or neither, its place decides.
  (is_rule, is_field) = (@rule_names.has(word), not @known.all_fields_named(word).is_empty())
  ends_branch = not is_in_brackets and next is none | some('|' | ';')
  if is_rule == is_field { not ends_branch } else { is_field }
}

fn Reader.is_at_word_before(self, token: Str) -> Bool {
  var ahead = @input
  not ahead.eat_word(name_bytes).is_empty() and ahead.eat_token(token)
}

// Where the next token begins.
fn Reader.position(edit self) -> Size {
  _ = @input.skip_to_token()
  @input.offset()
}

fn Reader.expected(edit self, what: Str) -> Error { :bad_text(@position(), :malformed(what)) }

// No arrow that this adds leads to `start` or from `end`, unless they're one node, so alternatives
// can share those two.
fn add_sequence(edit graph: Graph, start: Node, items: [Item], end: Node) {
  if items.is_empty() { graph.add_skip(start, end) }
  var from = start
  for at, item in items {
    to = if at == items.size - 1 { end } else { graph.add_node() }
    add_item(edit graph, from, item, to)
    from = to
  }
}

fn add_item(edit graph: Graph, start: Node, item: Item, end: Node) {
  match item {
    :step(fields) => graph.add_step(start, fields, end)
    :group(alternatives) => for items in alternatives {
      add_sequence(edit graph, start, items, end)
    }
    :repeated(body) => {
      hub = graph.add_node()
      graph.add_skip(start, hub)
      add_item(edit graph, hub, body, hub)
      graph.add_skip(hub, end)
    }
  }
}

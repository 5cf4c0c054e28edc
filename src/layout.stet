// Reads a layout file, which declares structs and the modules that share one storage.
import scan { Scanner }
import ./packing { ItemCount }
import ./shapes { Field, Shape, ShapeError }
import ./word { Word }

// A module's variables are laid out as the fields of a struct that starts at `base`.
pub data Module { base: Word, shape: Frozen<Shape> }
pub data Layout { modules: List<Module> }

pub fn Module.name(self) -> Str { @shape.name }

pub fn Module.last_slot(self) -> Word { @base.plus(@shape.slots() - 1) }

pub fn Module.variables(self) -> [Field] {
  :record(fields) = @shape.form else panic("a module is a record")
  fields
}

pub const name_bytes = ascii_set_where(c => c is 'a'..='z' | 'A'..='Z' | '0'..='9' | '_')

pub fn is_name(text: [u8]) -> Bool {
  text.size > 0 and not text[0].is_digit() and text.skip(0, name_bytes) == text.size
}

// A struct can only use those above it, so no type contains itself.
type Parser { input: Scanner, structs: Map<Text, Frozen<Shape>> }

pub fn parse(text: Str) -> Layout {
  input = scan.new(text.trim_prefix("\u{feff}"), scan.Comments { line: "#" })
  var parser = Parser { input, structs: Map() }
  parser.read_layout() catch e {
    match e {
      scan.ParseError(problem) => fail problem
      ShapeError(problem) => fail parser.input.error(problem.message)
      TooDeep(_) => fail parser.input.error(ShapeError.too_deep.message)
    }
  }
}

fn Parser.read_layout(edit self) -> Layout {
  var modules = Map<Text, Module>()
  while @input.skip_to_token() is not none {
    if @input.eat_keyword("struct", name_bytes) {
      name = @read_name()
      if @structs.has(name) or name == "map" or shapes.scalar_named(name) is not none {
        fail @error_at_word(name, "there's already a type named {name}")
      }

      shape = @read_record(name)
      @structs[name] = shape
    } else if @input.eat_keyword("module", name_bytes) {
      name = @read_name()
      if modules.has(name) {
        fail @error_at_word(name, "there's already a module named {name}")
      }

      base = if @input.eat_keyword("at", name_bytes) { @read_slot() } else { Word.of(0) }
      modules[name] = Module { base, shape: @read_record(name) }
    } else {
      fail @input.error("expected `struct` or `module`")
    }
  }

  if modules.is_empty() { fail @input.error("expected at least one module") }
  Layout { modules: modules.values() }
}

fn Parser.read_record(edit self, record_name: Str) -> Frozen<Shape> {
  @input.expect_token("\{")
  var members = Map<Text, Frozen<Shape>>()
  loop {
    name = @read_name()
    if members.has(name) {
      fail @error_at_word(name, "{record_name} already has {name}")
    }

    @input.expect_token(":")
    members[name] = @read_shape()
    _ = @input.eat_token(",")
    if @input.eat_token("}") { return shapes.record(record_name, members.into_list()) }
  }
}

fn Parser.read_shape(edit self) -> Frozen<Shape> {
  max_depth shapes.max_nesting

  if @input.eat_token("[") {
    item = @read_shape()
    if @input.eat_token("]") { return shapes.growing_array(item) }
    if not @input.eat_token(";") { fail @input.error("expected `]` or `;`") }
    count = @read_count()
    @input.expect_token("]")
    return shapes.fixed_array(item, count)
  }

  name = @read_word()
  if name == "map" {
    @input.expect_token("<")
    key_name = @read_word()
    key = shapes.scalar_named(key_name)
      else fail @error_at_word(key_name, "a key has to be a number, a bool, an address or bytes")
    @input.expect_token(",")
    value = @read_shape()
    @input.expect_token(">")
    return shapes.mapping(key, value)
  }

  if shapes.scalar_named(name) is some(scalar) { return shapes.scalar(scalar) }
  @structs.get(name) else fail @error_at_word(name, "expected a type, or a struct declared above")
}

fn Parser.read_count(edit self) -> ItemCount {
  digits = @read_word()
  if word.parse(digits)?.to_int() is some(n) and ItemCount.of(n) is some(count) { return count }
  fail @error_at_word(digits, "expected a count from 1 to {packing.max_items}")
}

fn Parser.read_slot(edit self) -> Word {
  digits = @read_word()
  word.parse(digits) else fail @error_at_word(digits, "expected a slot number of up to 256 bits")
}

fn Parser.read_name(edit self) -> Text {
  name = @read_word()
  if not is_name(name) { fail @error_at_word(name, "expected a name") }
  name
}

fn Parser.read_word(edit self) -> Text { @input.eat_word(name_bytes) }

// An error that points at the start of the word that was just read.
fn Parser.error_at_word(self, last_word: Str, message: Str) -> scan.ParseError {
  @input.error_at(@input.offset() - last_word.size, message)
}

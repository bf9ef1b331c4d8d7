// Says which mappings are fixed, and which may be suggested for removal.
import ./layout { stack_guard_size }
import ./maps { Mapping, MemoryMap }
import ./sizes { ByteCount }
import ./spans { Address, Span }

pub type Mark =
  | name(Text)       // This marks each mapping whose name has this text in it.
  | addresses(Span)  // This marks each mapping that has any of these addresses.
  | larger_than(ByteCount)

pub fn Mark.covers(self, mapping: Mapping) -> Bool {
  match self {
    :name(text) => mapping.name.contains(text)
    :addresses(span) => mapping.span.overlaps(span)
    :larger_than(size) => mapping.span.size() > size
  }
}

pub fn is_fixed(mapping: Mapping, fixed_marks: [Mark]) -> Bool {
  mapping.has_kernels_label() or fixed_marks.any(mark => mark.covers(mapping))
}

// The marks that advice goes by. If none is for what's movable, every mapping counts as movable.
pub data Marks { fixed: List<Mark> = [], movable: List<Mark> = [] }

pub fn Marks.is_movable(self, mapping: Mapping) -> Bool {
  @movable.is_empty() or @movable.any(mark => mark.covers(mapping))
}

// A fixed mapping stays, even if it's marked as movable too.
pub fn Marks.may_remove(self, mapping: Mapping) -> Bool {
  @is_movable(mapping) and not is_fixed(mapping, @fixed)
}

// Returns the marks that the user needn't give. One kind is for the program's own file. The other
// is for whatever is in the megabyte below the stack, since removing it could widen the guard.
pub fn built_in(map: MemoryMap, code_address: Address?) -> List<Mark> {
  claim every mapping: Mapping {
    result.any(mark => mark.covers(mapping))
      == (is_programs(mapping.span, map, code_address) or is_near_stack(mapping.span, map))
  }

  program = file_at(map, code_address)
  var marks = List<Mark>()
  for index, mapping in map.mappings {
    invariant every other: Mapping {
      marks.any(mark => mark.covers(other)) == any i in 0..index {
        done = map.mappings[i]
        (program is not none and done.file == program and done.span.overlaps(other.span))
          or (done.is_stack()
            and done.span.start - stack_guard_size < other.span.end
            and other.span.start < done.span.end)
      }
    }

    if program is not none and mapping.file == program { marks.push(:addresses(mapping.span)) }
    if mapping.is_stack() {
      guard_start = max(mapping.span.start - stack_guard_size, 0)
      marks.push(:addresses(Span { start: guard_start, end: mapping.span.end }))
    }
  }

  marks
}

// Says that some of these addresses belong to the file that has the program's code.
pub spec fn is_programs(span: Span, map: MemoryMap, code_address: Address?) -> Bool {
  code_address is some(address) and any code in map.mappings {
    code.span.has(address)
      and code.file is not none
      and any part in map.mappings { part.file == code.file and part.span.overlaps(span) }
  }
}

// Says that some of these addresses are in the stack, or in the megabyte below it.
pub spec fn is_near_stack(span: Span, map: MemoryMap) -> Bool {
  any stack in map.mappings {
    stack.is_stack()
      and stack.span.start - stack_guard_size < span.end
      and span.start < stack.span.end
  }
}

fn file_at(map: MemoryMap, address: Address?) -> maps.FileId? {
  known = try address
  (try map.mappings.first_where(mapping => mapping.span.has(known))).file
}

// A mark on the command line, and the words that it was given in.
pub data MarkArgument { words: Text, mark: Mark }

pub MarkArgument is Shown, FromText {
  misfit = "must be part of a name, an address, or START-END with START below END"

  fn text(self) -> Text { @words }
  fn read(words: Str) -> MarkArgument? { MarkArgument { words, mark: try parse(words) } }
}

fn parse(words: Str) -> Mark? {
  if words.is_empty() { return none }
  if not words.split('-').all(looks_like_address) { return :name(words) }
  if words.has('-') { return :addresses(try spans.parse_span(words)) }

  start = try spans.parse_address(words)
  :addresses(Span { start, end: try Address.of(start + 1) })
}

// A short word such as "face" is hexadecimal too, so an address needs 0x, or eight digits.
fn looks_like_address(word: Str) -> Bool {
  word.starts_with("0x") or (word.size >= 8 and word.bytes.all(c => c.to_digit(16) is not none))
}

// A process's memory map, and the text that Linux gives for it in /proc/PID/maps.
import json { Json }
import system
import ./spans { Span, is_among }

pub data Mapping {
  span: Span,
  access: Text = "rw-p",
  file: FileId? = none,  // This is none for anonymous memory.
  name: Text = "",       // This is a file's path, a label such as [heap], or empty.
}

pub Mapping is Json

pub fn Mapping.is_stack(self) -> Bool { @name == "[stack]" }

// The kernel labels what it sets up, as in [stack] and [vdso]. A program can label its own memory
// too, which then shows as [anon:LABEL] or [anon_shmem:LABEL].
pub fn Mapping.has_kernels_label(self) -> Bool {
  @name.starts_with("[") and not @name.starts_with("[anon")
}

// Returns false for pages that the kernel only lends the process, such as [vdso] and [vectors].
pub fn Mapping.is_own(self) -> Bool { @is_stack() or @name == "[heap]" or not @has_kernels_label() }

// Says whether a mapping in the next sample is of the same file, or anonymous memory too. A deleted
// file can't be renamed, so another path is another file, even if it has the same inode.
pub fn Mapping.goes_on_as(self, later: Mapping) -> Bool {
  @file == later.file
    and (@file is none or not @name.ends_with(" (deleted)") or @name == later.name)
}

// Identifies a file even after it has been renamed. Once it's deleted, another may get its inode.
pub data FileId { device: Text, inode: u64 }

pub type MemoryMap { pub readonly mappings: List<Mapping> = [] }
  // The mappings are in order of address, and none overlaps another.
  claim every j in 0..@mappings.size {
    every i in 0..j { @mappings[i].span.end <= @mappings[j].span.start }
  }

pub fn MemoryMap.new() -> MemoryMap { MemoryMap {} }

pub fn MemoryMap.into_mappings(take self) -> List<Mapping> { take @mappings }

pub spec fn is_mapped(address: Int, map: MemoryMap) -> Bool {
  any mapping in map.mappings { mapping.span.has(address) }
}

// Says that `after` has these mappings, and otherwise only ones that `before` has.
pub spec fn has_gained(after: MemoryMap, before: MemoryMap, added: [Mapping]) -> Bool {
  (every mapping in added { after.mappings.has(mapping) })
    and every mapping in after.mappings { added.has(mapping) or before.mappings.has(mapping) }
}

// Adds a mapping above all the others, or returns false if it isn't above them.
pub fn MemoryMap.push(edit self, take mapping: Mapping) -> Bool {
  claim result == (old @mappings).all(earlier => earlier.span.end <= (old mapping).span.start)
  claim @mappings == if result { old @mappings + [old mapping] } else { old @mappings }

  if @mappings.last() is some(last) and last.span.end > mapping.span.start { return false }
  @mappings.push(mapping)
  true
}

// Adds a mapping, or returns false if it overlaps another.
pub fn MemoryMap.insert(edit self, take mapping: Mapping) -> Bool {
  claim result == every other in old @mappings { not other.span.overlaps((old mapping).span) }
  claim every other: Mapping {
    @mappings.has(other) == ((old @mappings).has(other) or (result and other == old mapping))
  }

  (first, end) = @indexes_overlapping(mapping.span)
  if first < end { return false }
  @mappings.insert(first, mapping)
  true
}

// Removes the mapping that has just these addresses, or returns false if there's none.
pub fn MemoryMap.remove(edit self, span: Span) -> Bool {
  claim result == any mapping in old @mappings { mapping.span == span }
  claim every other: Mapping {
    @mappings.has(other) == ((old @mappings).has(other) and other.span != span)
  }

  (first, _) = @indexes_overlapping(span)
  if @mappings.get(first)?.span != span { return false }
  @mappings.remove(first)
  true
}

// Returns the index of the first mapping that has any of these addresses, and the one past the
// last.
pub fn MemoryMap.indexes_overlapping(self, span: Span) -> (Int, Int) {
  claim 0 <= result.0 <= result.1 <= @mappings.size
  claim every i, mapping in @mappings {
    (i < result.0) == (mapping.span.end <= span.start)
      and (i < result.1) == (mapping.span.start < span.end)
  }

  first = @mappings.partition_point(mapping => mapping.span.end <= span.start)
  (first, @mappings.partition_point(mapping => mapping.span.start < span.end))
}

// Returns what each mapping shares with this span.
pub fn MemoryMap.mapped_parts_of(self, span: Span) -> List<Span> {
  claim spans.is_in_order(result)
  claim every part in result {
    part.is_inside(span) and any mapping in @mappings { part.is_inside(mapping.span) }
  }

  claim every mapping in @mappings {
    if mapping.span.overlaps(span) { result.has(mapping.span.shared_with(span)) }
  }

  (first, end) = @indexes_overlapping(span)
  @mappings[first..end].map(mapping => mapping.span.shared_with(span))
}

// Like `mapped_parts_of`, for each of these spans in turn.
pub fn MemoryMap.mapped_parts_of_each(self, wanted: [Span]) -> List<Span> {
  proved require spans.is_in_order(wanted)
  claim spans.is_in_order(result)
  claim every part in result {
    any mapping in @mappings { part.is_inside(mapping.span) }
  }

  claim every address: Int {
    is_among(address, result)
      == (is_among(address, wanted) and any mapping in @mappings { mapping.span.has(address) })
  }

  var parts = List<Span>()
  for index, span in wanted {
    invariant every part in parts {
      index > 0
        and part.end <= wanted[index - 1].end
        and any mapping in @mappings { part.is_inside(mapping.span) }
    }

    parts.append(@mapped_parts_of(span))
  }

  parts
}

// Returns the map with each file's neighboring mappings as one. A library is mapped in four or five
// parts, but it's loaded and unloaded whole.
pub fn MemoryMap.with_files_joined(self) -> MemoryMap {
  claim every part in @mappings {
    any whole in result.mappings { part.span.is_inside(whole.span) and part.name == whole.name }
  }

  // Nothing else is joined, and nothing is added.
  claim every whole in result.mappings { is_made_of(whole, @mappings) }

  // No file is left in neighboring parts.
  claim every i in 1..result.mappings.size {
    not result.mappings[i - 1].continues_in(result.mappings[i])
  }

  // Two neighbors are in the same whole just if one continues in the other.
  claim every whole in result.mappings {
    every i in 1..@mappings.size { is_joint_right(whole, @mappings[i - 1], @mappings[i]) }
  }

  var joined = List<Mapping>()
  for index, mapping in @mappings {
    invariant if index == 0 {
      joined.size == 0
    } else {
      joined.last() is some(last)
        and last.span.end == @mappings[index - 1].span.end
        and last.span.start <= @mappings[index - 1].span.start
        and last.file == @mappings[index - 1].file
        and last.name == @mappings[index - 1].name
    }

    invariant every whole in joined {
      every i in 1..index { is_joint_right(whole, @mappings[i - 1], @mappings[i]) }
    }

    if edit joined.last() is some(last) and last.continues_in(mapping) {
      last.span = Span { start: last.span.start, end: mapping.span.end }
    } else {
      joined.push(mapping)
    }
  }

  MemoryMap { mappings: joined }
}

// Returns the mapping of `with_files_joined` that the one at this index is part of.
pub fn MemoryMap.whole_at(self, index: Int) -> Mapping {
  require 0 <= index < @mappings.size
  claim @mappings[index].span.is_inside(result.span)
  claim any whole in @with_files_joined().mappings {
    whole.span == result.span and whole.name == result.name
  }

  spec wholes = @with_files_joined().mappings
  var first = index, last = index
  while first > 0 and @mappings[first - 1].continues_in(@mappings[first]) {
    // Each step, down or up, stays in the same whole.
    invariant 0 <= first <= index and are_together(wholes, @mappings[first], @mappings[index])

    first -= 1
  }

  while last + 1 < @mappings.size and @mappings[last].continues_in(@mappings[last + 1]) {
    invariant index <= last < @mappings.size
      and are_together(wholes, @mappings[last], @mappings[index])

    last += 1
  }

  span = Span { start: @mappings[first].span.start, end: @mappings[last].span.end }
  prove every whole in wholes {
    if @mappings[index].span.is_inside(whole.span) {
      whole.span == span and whole.name == @mappings[first].name
    }
  } by {
    prove @mappings[first].span.is_inside(whole.span) and @mappings[last].span.is_inside(whole.span)
    prove first == 0 or not whole.span.overlaps(@mappings[first - 1].span)
    prove last + 1 == @mappings.size or not whole.span.overlaps(@mappings[last + 1].span)
    prove whole.span.start == span.start
    prove not whole.span.has(span.end)
  }

  Mapping { ..@mappings[first], span }
}

spec fn are_together(wholes: [Mapping], a: Mapping, b: Mapping) -> Bool {
  every whole in wholes { whole.span.overlaps(a.span) == whole.span.overlaps(b.span) }
}

// Says that a mapping is one of these parts, or an unbroken run of them that are all of one file.
pub spec fn is_made_of(whole: Mapping, parts: [Mapping]) -> Bool {
  (any first in parts {
    first.span.start == whole.span.start
      and first.name == whole.name
      and (whole.file is not none or first == whole)
  })
    and every address in whole.span.start..whole.span.end {
      any part in parts { part.span.has(address) and part.file == whole.file }
    }
}

spec fn is_joint_right(whole: Mapping, lower: Mapping, upper: Mapping) -> Bool {
  has_lower = whole.span.overlaps(lower.span)
  has_upper = whole.span.overlaps(upper.span)
  if lower.continues_in(upper) { has_lower == has_upper } else { not (has_lower and has_upper) }
}

fn Mapping.continues_in(self, next: Mapping) -> Bool {
  @file is not none and @file == next.file and @name == next.name and @span.end == next.span.start
}

pub data ParseError { line_number: Int, problem: Problem }

pub table Problem | message: Str {
  malformed       | "expected a line of /proc/PID/maps"
  out_of_order    | "this mapping isn't above the last, so the map was changing as it was read"
}

pub ParseError is Shown {
  fn text(self) -> Text { "line {@line_number}: {@problem.message}" }
}

pub fn parse(bytes: [u8]) -> MemoryMap {
  var map = MemoryMap(), line_number = 0
  for raw_line in bytes.split('\n') {
    line_number += 1
    line = system.decode_file_name(raw_line.trim())  // A file's name needn't be UTF-8.
    if line.is_empty() or is_in_kernel_space(line) { continue }

    mapping = parse_line(line) else fail ParseError { line_number, problem: :malformed }
    if not map.push(mapping) { fail ParseError { line_number, problem: :out_of_order } }
  }

  map
}

// x86-64 lists one page of the kernel's own, far above all that a process can map.
fn is_in_kernel_space(line: Str) -> Bool {
  line.starts_with("ffffffffff600000-") and line.ends_with("[vsyscall]")
}

// Reads a line such as "08048000-0804a000 r-xp 00000000 fe:00 1234    /opt/convert".
fn parse_line(line: Str) -> Mapping? {
  var rest = line
  span = try spans.parse_span(next_field(edit rest))
  access = next_field(edit rest)
  _offset = next_field(edit rest)
  device = next_field(edit rest)
  inode = try next_field(edit rest).to_u64()
  if access.size != 4 or not device.has(':') { return none }

  // A System V segment's inode is its id, which may be 0, so only the device tells if it's a file.
  file = if device == "00:00" { none } else { some(FileId { device, inode }) }
  Mapping { span, access, file, name: rest }
}

fn next_field(edit rest: Str) -> Text {
  (field, after) = rest.cut(' ')
  rest = (after else "").trim_start()
  field
}

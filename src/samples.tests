// Samples for tests, and recordings of them. recording.tests pins the format to a text of its own.
import json
import ./entries { Entry }
import ./fixtures { Few, Piece, generated_map, map_of, sample_at }
import ./maps { FileId, Mapping, MemoryMap }
import ./process { Sample }
import ./spans { Span }

pub fn recording_of(samples: [Sample]) -> Text {
  var text = "", before = MemoryMap()
  for sample in samples {
    text.add(json.encode(Entry.between(before, sample)) + "\n")
    before = sample.map
  }

  text
}

pub fn anonymous(span: Str, name: Str = "") -> Mapping {
  Mapping { span: spans.parse_span(span) else panic("a test gives START-END"), name }
}

pub fn of_file(span: Str, inode: u64, name: Str, access: Str = "r-xp") -> Mapping {
  Mapping { ..anonymous(span), access, file: FileId { device: "08:01", inode }, name }
}

pub const stack = anonymous("bffdf000-c0000000", "[stack]")

// Returns a sample with the converter's own file, its heap, its stack and these other mappings.
pub fn converter_at(
  second: Int,
  others: [Mapping] = [],
  heap: Str = "08148000-10000000",
) -> Sample {
  own = [of_file("08048000-08148000", 10, "/opt/convert"), anonymous(heap, "[heap]"), stack]
  sample_at(second, map_of((own + others).sorted_by(mapping => mapping.span.start)))
}

// A generated sample. The clock may go back, and with no pieces the map stands still.
pub data Step { second: Few, pieces: List<Piece> }

pub fn samples_of(first: Piece, steps: [Step]) -> List<Sample> {
  var samples = List<Sample>(), map = above_lowest([first])
  for step in [Step { second: 0, pieces: [] }] + steps.first_items(5) {
    if not step.pieces.is_empty() { map = above_lowest(step.pieces.first_items(5)) }
    samples.push(sample_at(step.second, map))
  }

  samples
}

fn above_lowest(pieces: [Piece]) -> MemoryMap {
  map_of(generated_map(pieces).mappings.map(mapping => {
    span = Span { start: mapping.span.start + 0x10000, end: mapping.span.end + 0x10000 }
    Mapping { ..mapping, span }
  }))
}

// Builds the recordings that tests read. recording.tests pins their format to a hand-written text.
import json
import ./fixtures { map_of, sample_at }
import ./maps { FileId, Mapping, MemoryMap }
import ./process { Sample }
import ./recording { Entry }
import ./spans

pub fn recording_of(samples: [Sample]) -> Text {
  var text = "", before = MemoryMap()
  for sample in samples {
    text.add(json.encode(Entry.between(before, sample)) + "\n")
    before = sample.map
  }

  text
}

pub fn anonymous(span: Str, name: Str = "") -> Mapping {
  Mapping { span: spans.parse_span(span) else panic("a test gives START-END"), name }
}

pub fn of_file(span: Str, inode: u64, name: Str, access: Str = "r-xp") -> Mapping {
  Mapping { ..anonymous(span), access, file: FileId { device: "08:01", inode }, name }
}

pub const stack = anonymous("bffdf000-c0000000", "[stack]")

// Returns a sample with the converter's own file, its heap, its stack and these other mappings.
pub fn converter_at(
  second: Int,
  others: [Mapping] = [],
  heap: Str = "08148000-10000000",
) -> Sample {
  own = [of_file("08048000-08148000", 10, "/opt/convert"), anonymous(heap, "[heap]"), stack]
  sample_at(second, map_of((own + others).sorted_by(mapping => mapping.span.start)))
}

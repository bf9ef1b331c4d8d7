// The file that a watch saves, and how it's read. It has a line of JSON for each sample's entry.
part proofs/recording

import json
import ./entries { Entry, describes }
import ./maps { MemoryMap }
import ./process { Sample }

// The map that the entry for the sample at this index starts from.
pub spec fn map_before(index: Int, samples: [Sample]) -> MemoryMap {
  samples.get(index - 1)?.map else MemoryMap()
}

// Says that a file has a whole line for each of these samples, in order, and nothing else.
pub spec fn is_record_of(contents: [u8], samples: [Sample]) -> Bool {
  lines = contents.parts('\n')
  lines.size == samples.size + 1
    and lines[samples.size].size == 0
    and every i in 0..samples.size { is_line_for(lines[i], map_before(i, samples), samples[i]) }
}

spec fn is_line_for(line: [u8], before: MemoryMap, sample: Sample) -> Bool {
  any entry: Entry {
    json.spells(line, entry) and describes(entry, before, sample)
  }
}

pub fn is_recording(contents: [u8]) -> Bool { contents.starts_with("\{") }

pub data Damaged { line_number: Int }

pub Damaged is Shown {
  fn text(self) -> Text { "line {@line_number} of the recording is damaged" }
}

pub spec fn describes_all(entries: [Entry], samples: [Sample]) -> Bool {
  entries.size <= samples.size
    and every i in 0..entries.size { describes(entries[i], map_before(i, samples), samples[i]) }
}

// Returns the entries, and whether an incomplete last line has been left out.
pub fn decode(contents: [u8]) -> (List<Entry>, Bool) {
  claim every samples: List<Sample> {
    if is_record_of(contents, samples) and samples.size > 0 {
      succeeds
        and result.0.size == samples.size
        and describes_all(result.0, samples)
        and not result.1
    }
  }

  proof last_line_ends(contents)
  lines = (contents.strip_suffix("\n") else contents).split('\n').list()
  var entries = List<Entry>()
  for index, line in lines {
    invariant entries.size == index
    invariant every samples: List<Sample> {
      if is_record_of(contents, samples) and samples.size > 0 { describes_all(entries, samples) }
    }

    entry = json.decode_saved<Entry>(line) catch _ {
      if index > 0 and index == lines.size - 1 { return (entries, true) }
      fail Damaged { line_number: index + 1 }
    }

    entries.push(entry)
  }

  (entries, false)
}

import ./fixtures { Piece, generated_map, map_of, pages, sample_at }
import ./maps { Mapping }
import ./samples { anonymous, converter_at, of_file, recording_of }

fn line_for(entry: Entry) -> Text { json.encode(entry) + "\n" }

// Users keep their recordings, so this text is written by hand, and isn't to be changed.
const pinned = `{"at":"2027-01-07T10:00:00.000Z","code_address":134512640,"removed":[],"added":[`
  + `{"span":"08048000-08148000","access":"r-xp","file":{"device":"08:01","inode":10},"name":"/opt/convert"},`
  + `{"span":"08148000-10000000","access":"rw-p","name":"[heap]"},`
  + `{"span":"60000000-70000000","access":"rw-p","name":""},`
  + `{"span":"bffdf000-c0000000","access":"rw-p","name":"[stack]"}]}`
  + "\n"
  + `{"at":"2027-01-07T10:00:30.000Z","code_address":134512640,"removed":["60000000-70000000"],"added":[`
  + `{"span":"60000000-90000000","access":"rw-p","name":""},`
  + `{"span":"a0000000-a0010000","access":"rw-s","file":{"device":"08:01","inode":7},"name":"/tmp/a (deleted)"}]}`
  + "\n"
  + `{"at":"2027-01-07T10:01:00.000Z","code_address":134512640,"removed":[],"added":[]}`
  + "\n"

test "samples are written as the pinned text has them, and it reads back as those samples" {
  later = [
    anonymous("60000000-90000000"),
    of_file("a0000000-a0010000", 7, "/tmp/a (deleted)", "rw-s"),
  ]
  taken = [
    converter_at(0, [anonymous("60000000-70000000")]),
    converter_at(30, later),
    converter_at(60, later),
  ]
  expect recording_of(taken) == pinned

  // A time needs no fraction, and an anonymous mapping only needs its span.
  text =
    each(pinned, pinned.replace(".000Z", "Z"), pinned.replace(`,"access":"rw-p","name":""`, ""))
  expect decode(text)
    == (
      [
        Entry.between(map_of([]), taken[0]),
        Entry.between(taken[0].map, taken[1]),
        Entry.between(taken[1].map, taken[2]),
      ],
      false,
    )
}

test "a sample reads back as it was taken" (
  shared: List<Piece>,
  old_end: List<Piece>,
  new_end: List<Piece>,
  last: List<Piece>,
) {
  before = generated_map(shared + old_end + last)
  sample = sample_at(5, generated_map(shared + new_end + last))
  entry = Entry.between(before, sample)
  expect decode(line_for(entry)) == ([entry], false)
  expect entry.apply(before) == if sample.map.mappings.is_empty() { none } else { some(sample) }
  expect entry.changes_nothing() == (before == sample.map)
}

test "an entry has only what changed, under any name" {
  kept = Mapping { span: pages(1, 2) }
  odd = maps.parse(concat([
    "5000-6000 r--p 0 08:01 18446744073709551615 /\"",
    [u8(0xff)],
  ])).mappings[0]
  entry =
    Entry.between(map_of([kept, Mapping { span: pages(3, 4) }]), sample_at(5, map_of([kept, odd])))
  expect entry.removed == [pages(3, 4)] and entry.added == [odd]
  expect decode(line_for(entry)).0 == [entry]
}

test "a line that's cut short is left out if it's the last, and refused if it isn't" {
  entry = Entry.between(map_of([]), sample_at(5, map_of([Mapping { span: pages(2, 4) }])))
  line = line_for(entry)
  for size in 1..line.size - 1 {
    expect decode(line + line[..size]) == ([entry], true)
    expect decode(line + line[..size] + "\n" + line) fails Damaged { line_number: 2 }
    expect decode(line[..size]) fails Damaged { line_number: 1 }
  }
}

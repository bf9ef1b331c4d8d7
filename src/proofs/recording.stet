// Follows a recording's text as lines are added to it.
part of recording

pub proof fn one_more_line(contents: [u8], samples: [Sample], line: [u8], sample: Sample) {
  require is_record_of(contents, samples), not line.has('\n')
  require is_line_for(line, map_before(samples.size, samples), sample)
  claim is_record_of(contents + line + ['\n'], samples + [sample])

  if samples.size > 0 {
    last_line_ends(contents)
    earlier = contents[..contents.size - 1]
    prove contents + line == earlier + ['\n'] + line
  } else {
    prove contents + line == line
  }

  lines = (contents + line + ['\n']).parts('\n')
  prove every i in 0..samples.size { lines[i] == contents.parts('\n')[i] }
}

// A text whose last part is empty ends in a newline.
proof fn last_line_ends(contents: [u8]) {
  spec lines = contents.parts('\n')
  claim if lines.size > 1 and lines[lines.size - 1].size == 0 {
    contents.last() == '\n' and contents[..contents.size - 1].parts('\n') == lines[..lines.size - 1]
  }
}

test "reads each kind of line" {
  text = """
    08048000-0804a000 r-xp 00000000 fe:00 1234          /opt/photo tools/convert (deleted)
    f7000000-f7001000 ---p 00000000 00:00 0 
    f7001000-f7002000 rw-s 00000000 00:01 0             /SYSV00000000 (deleted)
    7ffe2261f000-7ffe22640000 rw-p 00000000 00:00 0     [stack]
    ffffffffff600000-ffffffffff601000 --xp 00000000 00:00 0     [vsyscall]
    """
  expect parse(text).mappings == [
    Mapping {
      span: Span { start: 0x08048000, end: 0x0804a000 },
      access: "r-xp",
      file: FileId { device: "fe:00", inode: 1234 },
      name: "/opt/photo tools/convert (deleted)",
    },
    Mapping { span: Span { start: 0xf7000000, end: 0xf7001000 }, access: "---p" },
    Mapping {
      span: Span { start: 0xf7001000, end: 0xf7002000 },
      access: "rw-s",
      file: FileId { device: "00:01", inode: 0 },
      name: "/SYSV00000000 (deleted)",
    },
    Mapping { span: Span { start: 0x7ffe2261f000, end: 0x7ffe22640000 }, name: "[stack]" },
  ]
}

test "a name needn't be UTF-8, and a line may end in CR LF" {
  map = parse(concat(["1000-2000 r--p 0 08:01 7 /caf", [u8(0xe9)], "\r\n"]))
  expect system.raw_name_bytes(map.mappings[0].name) == concat(["/caf", [u8(0xe9)]])
}

test "a line that isn't a mapping is refused" {
  line = each("hello", "3000-4000 rw-p 0 00:00", "4000-3000 rw-p 0 00:00 0", "3000-4000 rw 0 0 0")
  expect parse("1000-2000 rw-p 0 00:00 0\n{line}") fails ParseError {
    line_number: 2,
    problem: :malformed,
  }
}

test "mappings that overlap or go backward are refused" {
  span = each("2000-4000", "1000-3000", "0-1000")
  expect parse("1000-3000 rw-p 0 00:00 0\n{span} rw-p 0 00:00 0") fails ParseError {
    line_number: 2,
    problem: :out_of_order,
  }
}

test "damaged text is read or refused, without a panic" (position: u8, new_byte: u8?) {
  var text = copy "1000-2000 r-xp 0 08:01 7 /bin/a\n3000-4000 rw-p 0 00:00 0 [stack]\n".bytes
  index = Int(position) % text.size
  if new_byte is some(byte) { text[index] = byte } else { text.truncate(index) }
  _ = parse(text) catch ParseError(_) { return }
}

import ./fixtures { map_of, mapping_of, page, pages }

test "a mark is an address if it has 0x or eight digits, and otherwise a name" {
  expect parse("0x1000") == :addresses(Span { start: 0x1000, end: 0x1001 })
  expect parse("0000f000") == :addresses(Span { start: 0xf000, end: 0xf001 })
  expect parse("00001000-00003000") == :addresses(pages(1, 3))

  name = each("libc", "face", "ld-linux", "ad-be")
  expect parse(name) == :name(name)
}

test "a mark that's empty or a bad address is refused" {
  expect parse(each("", "0xg", "0x2000-0x1000", "0x1-0x2-0x3", "0x200000000000000")) is none
}

test "a mapping is fixed by part of its name, any of its addresses, or its size" {
  plugin = mapping_of(pages(4, 8), :plugin)
  expect not is_fixed(plugin, [])
  expect is_fixed(plugin, [:name("libc"), :name("lens")])
  expect is_fixed(plugin, [:addresses(pages(7, 20))])
  expect is_fixed(plugin, [:larger_than(4 * page - 1)])
  expect not is_fixed(plugin, [:name("libc"), :addresses(pages(8, 20)), :larger_than(4 * page)])
}

test "what the kernel set up is fixed, but not what a program has labeled" {
  for name in ["[stack]", "[heap]", "[vdso]", "[vvar]"] {
    expect is_fixed(Mapping { span: pages(1, 2), name }, [])
  }

  for name in ["", "[anon:tiles]", "[anon_shmem:tiles]", "/tmp/[stack]"] {
    expect not is_fixed(Mapping { span: pages(1, 2), name }, [])
  }
}

test "all of the program's own file is fixed, and so is what's in the stack's guard" {
  map = map_of([
    mapping_of(pages(1, 2), :plugin),
    mapping_of(pages(3, 4), :library),
    mapping_of(pages(5, 6), :library),
    mapping_of(pages(743, 744), :anonymous),
    mapping_of(pages(744, 745), :anonymous),
    Mapping { span: pages(1000, 1010), name: "[stack]" },
  ])

  expect map.mappings.map(mapping => is_fixed(mapping, built_in(map, 5 * page)))
    == [false, true, true, false, true, true]
  expect map.mappings.map(mapping => is_fixed(mapping, built_in(map, none)))
    == [false, false, false, false, true, true]
}

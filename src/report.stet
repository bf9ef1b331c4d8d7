// Words the results for the user.
import unicode
import ./layout { Layout }
import ./maps { Mapping, MemoryMap }
import ./sizes

// Returns a line for each mapping and gap, and then the totals.
pub fn regions(map: MemoryMap, layout: Layout) -> Text {
  rows = layout.regions.map(region => {
    var row: List<Text> = ["{region.span}", sizes.describe(region.span.size())]
    match region.use {
      :gap => row.push("gap")
      :stack_guard => row.extend(["----", "(kept clear for the stack)"])
      :mapping(index) => row.extend([map.mappings[index].access, label(map.mappings[index])])
    }

    row
  })

  unicode.format_table(rows, [:left, :right]) + "\n" + totals(layout)
}

fn label(mapping: Mapping) -> Text {
  if mapping.name == "" { "(anonymous)" } else { mapping.name }
}

pub fn totals(layout: Layout) -> Text {
  var text = "Range:        {sizes.describe(layout.range.size())} at {layout.range}\n"
  gaps = layout.gaps().size.with_noun("gap", "gaps")
  text.add("Free:         {sizes.describe(layout.free_size())} in {gaps}\n")
  if layout.largest_gap() is some(gap) {
    text.add("Largest gap:  {sizes.describe(gap.size())} at {gap}\n")
  }

  text
}

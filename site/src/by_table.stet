// Puts a question's groups under their tables' names.

// There's no `heading` if none of the question's groups has a table.
pub data Section<G> { heading: Text?, groups: List<G> }

// The groups come table by table, with the rest's last.
pub fn sections<G: Copy + Owned>(groups: [G], table_name: fn(G) -> Text?) -> List<Section<G>> {
  var found = List<Section<G>>()
  for i, group in groups {
    name = table_name(group)
    if i == 0 or name != table_name(groups[i - 1]) {
      heading = if name is none and i > 0 { some(Text("No table")) } else { name }
      found.push(Section { heading, groups: [] })
    }

    found[found.size - 1].groups.push(group)
  }

  found
}

// Fits names into the columns that the screen has for them.
import unicode
import extra/tui

// On a screen of 80 columns, this leaves a message room for two names and the words around them.
const max_columns_in_message = 50

// Keeps as much of a name's start and end as fits.
fn cut_middle(name: Str, width: Size) -> Text {
  if unicode.display_width(name) <= width { return name }
  start = unicode.truncate(name, (width - 1) / 2, ellipsis: "")
  start + unicode.truncate_start(name, width - unicode.display_width(start))
}

// Keeps a name from pushing the words after it off the screen.
pub fn cut_for_message(name: Str) -> Text { cut_middle(name, max_columns_in_message) }

// A name is cut at its end, or in the middle if it would then look like another in its table.
pub fn fit(name: Str, in_table: Set<Text>, width: Size) -> Text {
  cut = tui.truncate(name, width)
  if cut == name { return cut }

  // Comparing their starts saves cutting most of the others.
  kept = cut.trim_suffix("…")
  looks_alike = in_table.any(
    other => other != name and other.starts_with(kept) and tui.truncate(other, width) == cut
  )
  if looks_alike { cut_middle(name, width) } else { cut }
}

fn alike_when(names: [Text], cut: fn(Str) -> Text) -> List<Text> {
  var alike = List<Text>()
  for _, group in names.group_by(name => cut(name)) {
    if group.size > 1 { alike.extend(group) }
  }

  alike
}

// The names that look like another when they're cut at the end.
pub fn alike_at_start(names: [Text], width: Size) -> List<Text> {
  alike_when(names, name => tui.truncate(name, width))
}

// The width from which `fit` tells each name from the others. It's over `max_width` if that isn't
// enough, and a name that never looks like another is left out.
pub fn widths_to_differ(in_table: Set<Text>, max_width: Size) -> Map<Text, Int> {
  var needed = Map<Text, Int>(), alike = in_table.keys()
  for width in 1..=max_width {
    alike = alike_at_start(alike, width)
    for name in alike_when(alike, each => cut_middle(each, width)) { needed[name] = width + 1 }
  }

  needed
}

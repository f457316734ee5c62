// Fits names into the columns that the screen has for them.
import unicode
import extra/tui

// Keeps as much of a name's start and end as fits.
pub fn cut_middle(name: Str, width: Size) -> Text {
  if unicode.display_width(name) <= width { return name }
  start = unicode.truncate(name, (width - 1) / 2, ellipsis: "")
  start + unicode.truncate_start(name, width - unicode.display_width(start))
}

// A name is cut at its end, or in the middle if it would then look like another in its table.
pub fn fit(name: Str, in_table: Set<Text>, width: Size) -> Text {
  cut = tui.truncate(name, width)
  if cut == name { return cut }

  // Comparing their starts saves cutting most of the others.
  kept = cut.trim_suffix("…")
  looks_alike = in_table.any(
    other => other != name and other.starts_with(kept) and tui.truncate(other, width) == cut
  )
  if looks_alike { cut_middle(name, width) } else { cut }
}

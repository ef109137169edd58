// Fits a tool's name into the room that there is for it.
import unicode

const ending_letters = 6

// Names often differ only in a size at their end, so one that's too long loses its middle.
pub fn shortened(name: Str, columns: Int) -> Text {
  if unicode.display_width(name) <= columns { return name }
  ending = unicode.graphemes(name).list().last_items(ending_letters).join("")
  kept = unicode.truncate_start(name, max(columns / 2, unicode.display_width(ending)), ellipsis: "")
  unicode.truncate(name, columns - unicode.display_width(kept)) + kept
}

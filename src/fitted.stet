// Makes long names give way, so that figures are never cut short or pushed off the screen.
import printf
import unicode
import extra/term_ui as ui
import extra/tui { Style, display_width }

// The four names in a box's heading then leave most of a small screen for the rest.
const max_width_in_text = 60

// Only a name is ever shortened. A table has one `main_name`, which gets any room that's spare.
pub table Content | is_name: Bool | align: ui.Align {
  name            | true          | :left
  main_name       | true          | :left
  words           | false         | :left
  figure          | false         | :right
}

pub data Column { title: Str, content: Content, min_width: Size = 0 }

// Returns a name as it should be in text that wraps.
pub fn brief(name: Str) -> Text { shortened(printable(name), max_width_in_text) }

// Draws a table, and returns the row that's selected now. `cell` and `style` take a row and a
// column. Left to itself, `ui.table_list` would take room from every column.
pub fn list(
  name: Str,
  columns: [Column],
  count: Size,
  selected: Size,
  cell: fn(Size, Size) -> Text,
  style: fn(Size, Size) -> Style,
) -> Size {
  var chosen = selected
  ui.with_size((width, height) => {
    // The selected row is always in view, so no others can be.
    (first, end) = (max(selected - height, 0), min(selected + height, count))
    needs: List<Size> = List.filled_by(columns.size, at => {
      var need = max(display_width(columns[at].title), columns[at].min_width)
      for row in first..end { need = max(need, display_width(printable(cell(row, at)))) }
      need
    })

    // Each column is followed by a gap, or by the scroll bar.
    widths = share_out(columns, needs, room: width - columns.size)
    sized = List.filled_by(columns.size, at => ui.TableColumn {
      title: columns[at].title,
      width: :fixed(widths[at]),
      align: columns[at].content.align,
    })

    chosen = ui.table_list(name, sized, count, selected, takes_focus: false, (row, at) => {
      text = shortened(printable(cell(row, at)), widths[at])
      ui.label(text, style: style(row, at), align: sized[at].align)
    })
  })

  chosen
}

// A tab's width would depend on what's before it.
fn printable(text: Str) -> Text { printf.replace_control_chars(text) }

// The longest names give way first.
fn share_out(columns: [Column], needs: [Size], room: Int) -> List<Size> {
  var limit = max(room, 1), widths = limited(columns, needs, limit)
  while limit > 1 and widths.sum() > room {
    limit -= 1
    widths = limited(columns, needs, limit)
  }

  main = columns.find_where(column => column.content is :main_name) else panic("a table has one")
  widths[main] += max(room - widths.sum(), 0)
  widths
}

fn limited(columns: [Column], needs: [Size], limit: Size) -> List<Size> {
  List.filled_by(columns.size, at => if columns[at].content.is_name {
    min(needs[at], limit)
  } else {
    needs[at]
  })
}

// This cuts out the middle, since the end has a box's number, its star or its trolley.
fn shortened(text: Str, width: Size) -> Text {
  if display_width(text) <= width { return text }
  start = tui.truncate(text, width.ceil_div(2))
  var ending = Text()
  for letter in reverse unicode.graphemes(text).list() {
    if display_width("{start}{letter}{ending}") > width { break }
    ending.insert(0, letter)
  }

  start + ending
}

expect shortened("BX-2027-000123*", 15) == "BX-2027-000123*"
expect shortened("BX-2027-000123*", 10) == "BX-2…0123*"
expect shortened("花花花花花*", 7) == "花…花*"

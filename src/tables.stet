// Lays out the tables of the reports.
import unicode { Align, format_table }

// The first columns hold text, and the rest hold figures.
pub fn table_of(rows: [List<Text>], text_columns: Size) -> Text {
  figures = List.filled(rows[0].size - text_columns, Align.right)
  format_table(rows, List.filled(text_columns, Align.left) + figures)
}

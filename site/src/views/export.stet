// The dialog that shows a coordinate table, and downloads it.
import browser
import fields
import icons { Icon }
import extra/data_table
import widgets/dialog
import ../editor
import ../rules/coordinates { Listing }

pub view ExportDialog(on.close) {
  var listing = Listing.parallels_5

  <dialog.Dialog class="export" aria-label="Coordinate table" on.close={on.close()}>
    <header>
      <h2>"Coordinate table"</h2>
      <select aria-label="Rows" value={edit @listing}>
        for choice in Listing.all { <option value={choice.name}>{choice.title}</option> }
      </select>
    </header>
    <p class="muted">
      "x and y are for a globe of radius 1, and longitude is counted from the central meridian. "
      if @listing.is_grid {
        "h and k are the scales along the meridian and the parallel. A pole has none."
      } else {
        "The south mirrors the north."
      }
    </p>
    <Preview key={@listing} listing={@listing}/>
    <footer>
      <button on.click={on.close()}>"Close"</button>
      <button class="primary" on.click={download(@listing)}>
        <Icon name={icons.download}/>"Download CSV"
      </button>
    </footer>
  </dialog.Dialog>
}

fn download(listing: Listing) {
  Files.download(File([listing.csv(editor.current.map)], listing.file_name()))
}

// The table shows the very text that goes in the file.
data Line { number: Int, cells: List<Text> }
Line is fields.Fields

view Preview(listing: Listing) {
  live rows = listing.rows(editor.current.map)
  live lines = List.filled_by(@rows.size, number => Line { number, cells: @rows[number] })
  live headings = listing.headings()
  live columns =
    @headings.map(name => data_table.column(name, name, width: 104, numeric: true, has_data: false))
  live table = data_table.table(@lines, line => "{line.number}", @columns, is_paged: false)

  <data_table.Table table={@table} label={listing.title} cards={false} class="preview">
    view cell(line, field) {
      column = @headings.find(field) else return
      {line.cells[column]}
    }
  </data_table.Table>
}

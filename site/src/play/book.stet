// The book of changes, which is read from the same table that judges each move.
import fields
import extra/data_table
import ../art/tile_art { Swatch }
import ../rules/change { successors, wording }
import ../rules/tile { Tile }
import ./paper { PaperDialog }

data Line { older_tile: Tile, newer_tile: Tile, older: Text, how: Text, newer: Text }
Line is fields.Fields

fn lines_from(older: Tile) -> List<Line> {
  successors(older).map(newer => Line {
    older_tile: older,
    newer_tile: newer,
    older: older.label,
    how: wording(older, newer) else "",
    newer: newer.label,
  })
}

pub view Book(on.close) {
  live lines = Tile.all.sorted_by(tile => tile.label).flat_map(lines_from)
  live columns = [
    data_table.column("older", "Older tile"),
    data_table.column("how", "Change", sortable: false, searchable: false),
    data_table.column("newer", "Newer tile"),
  ]
  live table =
    data_table.table(@lines, line => "{line.older} to {line.newer}", @columns, is_paged: false)

  <PaperDialog title="The book of changes" on.close={on.close()}>
    <p>"From one era to the next, a tile either stays the same or makes one of these changes."</p>
    <data_table.Search table={@table} label="Find a tile" autofocus/>
    <data_table.Table table={@table} label="Changes" cards={false} class="book">
      view cell(line, field) {
        match field {
          "older" => <TileName tile={line.older_tile}/>
          "newer" => <TileName tile={line.newer_tile}/>
          else => <em>{line.how}</em>
        }
      }
    </data_table.Table>
  </PaperDialog>
}

view TileName(tile: Tile) {
  <span class="tile-name">
    <Swatch tile={tile}/><span><b>{tile.label}</b><small>{lifespan(tile)}</small></span>
  </span>
}

fn lifespan(tile: Tile) -> Text {
  if tile.first == tile.last {
    tile.first.date
  } else {
    "{tile.first.date} to {tile.last.date.replace("Today", "today")}"
  }
}

expect [Tile.castle, Tile.ruin, Tile.park].map(lifespan)
  == ["1300", "AD 900 to 1880", "1880 to today"]

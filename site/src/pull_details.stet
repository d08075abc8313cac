// A pull's figures, fees and moves, before it starts and while it's worked.
import extra/data_table
import ../../share/money { Usd }
import ../../src/pull_sheet { PullSheet, PulledRequest }
import ./crew_sheet { Figures, tally_of }
import ./layout { dollars }
import ./move_list { TrackMoves }

// `moves_done` is none until the pull has started. Each handler gets the number of moves to leave
// ticked.
pub view PullDetails(sheet: PullSheet, moves_done: Int?, on.tick: Size, on.untick: Size) {
  live tally = tally_of(sheet.list.map(track => track.work))

  <Figures
    tally={@tally}
    moves_done={moves_done else 0}
    fee_label="Fees"
    fee={dollars(total_fee(sheet))}
    one_by_one={sheet.one_by_one}
  />
  <FeesTable rows={sheet.requests}/>
  <div>
    // Only the tracks near the window are drawn. A row is a whole track, and not a move, since a
    // printout gets at most 10,000 rows.
    for i, track in sheet.list key track.work.track.id row_height 1000 {
      <TrackMoves
        work={track.work}
        numbers={track.numbers}
        earlier={@tally.earlier[i]}
        moves_done={moves_done}
        on.tick={await on.tick(value)}
        on.untick={await on.untick(value)}
      />
    }
  </div>
}

pub fn total_fee(sheet: PullSheet) -> Usd { sheet.requests.sum(request => request.fee) }

view FeesTable(rows: List<PulledRequest>) {
  live columns = [
    data_table.column("customer", "Request", cell_class: "wrap"),
    data_table.column("note", "Note", cell_class: "wrap"),
    data_table.column("cars", "Cars to fetch"),
    data_table.column("moved", "Cars moved"),
    data_table.column("quoted_fee", "Quoted"),
    data_table.column("fee", "Fee"),
  ].filter(column => column.field != "note" or rows.any(row => not row.note.is_blank()))
  live table =
    data_table.table(rows, row => "{row.customer_id} {row.number}", @columns, is_paged: false)

  <data_table.Table table={@table} label="Requests in the pull">
    view cell(row, field) {
      match field {
        "customer" => <a href="/work/{row.customer_id}/{row.number}">
          "{row.customer}, request {row.number}"
        </a>
        "quoted_fee" => "{dollars(row.quoted_fee)}"
        "fee" => "{dollars(row.fee)}"
        else => "{@table.cell_text(row, field)}"
      }
    }
  </data_table.Table>
}

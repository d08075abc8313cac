// A pull's figures, fees and moves, before it starts and while it's worked.
import extra/data_table
import ../../share/money { Usd }
import ../../src/pull_sheet { PullSheet, PulledRequest }
import ./layout { Stat, dollars }
import ./move_list { TrackMoves }

// `moves_done` is none until the pull has started. Each handler gets the number of moves to leave
// ticked.
pub view PullDetails(sheet: PullSheet, moves_done: Int?, on.tick: Size, on.untick: Size) {
  live starts = moves_before_each(sheet)
  live set_aside = sheet.list.sum(track => track.work.moves.count(move => move.step is :set_aside))

  <dl class="stats">
    <Stat label="Cars to fetch" value="{cars_fetched(sheet)}"/>
    <Stat label="Cars to move aside" value="{@set_aside}"/>
    <Stat label="If worked one by one" value="{sheet.one_by_one}"/>
    <Stat label="Moves made" value="{moves_done else 0} of {@starts[sheet.list.size]}"/>
    <Stat label="Fees" value={dollars(total_fee(sheet))}/>
  </dl>
  <FeesTable rows={sheet.requests}/>
  <div>
    // Only the tracks near the window are drawn. A row is a whole track, and not a move, since a
    // printout gets at most 10,000 rows.
    for i, track in sheet.list key track.work.track.id row_height 1000 {
      <TrackMoves
        work={track.work}
        numbers={track.numbers}
        earlier={@starts[i]}
        moves_done={moves_done}
        on.tick={await on.tick(value)}
        on.untick={await on.untick(value)}
      />
    }
  </div>
}

// How many moves come before each track's, and then how many there are in all.
fn moves_before_each(sheet: PullSheet) -> List<Int> {
  var starts: List<Int> = [0]
  for i, track in sheet.list { starts.push(starts[i] + track.work.moves.size) }
  starts
}

pub fn cars_fetched(sheet: PullSheet) -> Int { sheet.requests.sum(request => request.cars) }

pub fn total_fee(sheet: PullSheet) -> Usd { sheet.requests.sum(request => request.fee) }

view FeesTable(rows: List<PulledRequest>) {
  live columns = [
    data_table.column("customer", "Request", cell_class: "wrap"),
    data_table.column("note", "Note", cell_class: "wrap"),
    data_table.column("cars", "Cars to fetch"),
    data_table.column("moved", "Cars moved"),
    data_table.column("quoted_fee", "Quoted"),
    data_table.column("fee", "Fee"),
  ].filter(column => column.field != "note" or rows.any(row => not row.note.is_blank()))
  live table =
    data_table.table(rows, row => "{row.customer_id} {row.number}", @columns, is_paged: false)

  <data_table.Table table={@table} label="Requests in the pull">
    view cell(row, field) {
      match field {
        "customer" => <a href="/work/{row.customer_id}/{row.number}">
          "{row.customer}, request {row.number}"
        </a>
        "quoted_fee" => "{dollars(row.quoted_fee)}"
        "fee" => "{dollars(row.fee)}"
        else => "{@table.cell_text(row, field)}"
      }
    }
  </data_table.Table>
}

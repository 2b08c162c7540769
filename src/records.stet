// Downloading the whole survey as a spreadsheet, for a records center or for someone's own
// analysis. spreadsheet.stet makes the rows, and this file sends them.
import csv
import server/backend { User }
import server/compression
import server/http { Request }
import server/sheets
import server/verbs { Verbs }
import ./notes_column
import ./spreadsheet
import ./state { database, State }

const file_name = "records.csv"

pub fn add_download(edit router: backend.Router) {
  router.stream("GET /records.csv", (user: User, edit out: http.Stream, request: Request) => {
    // This is held until the last row is sent, so that they all show the park at one moment.
    db = database.state()
    if notes_column.is_empty(db, user) {
      send_whole(db, user, request, edit out)
    } else {
      send_by_rows(db, user, edit out)
    }
  })
}

fn send_whole(db: State, user: User, request: Request, edit out: http.Stream) {
  var response = request.compute(() => {
    var writer = csv.Writer.for_people(',')
    spreadsheet.for_each_row(db, user, row => writer.write_row(row))
    sheets.download(file_name, writer)
  })

  compression.gzip(request, edit response)
  out.send(response)
}

// Notes are repeated on each of a list's rows, so a sheet that has any may not fit in memory. It
// isn't compressed, since its size would then give clues to what they say.
fn send_by_rows(db: State, user: User, edit out: http.Stream) {
  out.send_with(http.bytes(200, sheets.content_type, []).as_attachment(file_name), to => {
    to.add("\u{feff}")  // Without this mark, Excel misreads letters outside ASCII.
    var writer = csv.Writer.for_people(',')
    spreadsheet.for_each_row(db, user, row => {
      writer.write_row(row)
      to.add(writer.take_text())
    })
  })
}

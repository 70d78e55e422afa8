// The design as a spreadsheet, with a row for each specialist's limits on each dimension.
import csv
import server/backend
import server/http { Request, Response, SignedIn }
import server/sheets
import server/verbs { Verbs }
import ../share/ranges { Range, number }
import ./access
import ./state { database, State }
import ./summary { NamedLimits, Summary, summarize }

const headings: List<Text> = [
  "Dimension", "Unit", "Status", "Agreed lowest", "Agreed highest",
  "Discipline", "Specialist", "Lowest", "Highest", "Reason",
]

// What people type is marked as words, so that a spreadsheet won't take 32-11 for a date.
const formats: List<csv.ColumnFormat> = [
  :words, :words, :general, :general, :general,
  :general, :words, :general, :general, :words,
]

pub fn add_download(edit router: backend.Router) {
  router.read("GET /dimensions.csv", (caller: SignedIn<Text>, request: Request) => {
    database.read(request, db => download(db, caller))
  })
}

pub fn download(db: State, caller: SignedIn<Text>) -> Response {
  viewer = access.downloader(caller)
  var sheet = csv.Writer.for_people(',', formats)
  sheet.write_row(headings)
  for (id, saved) in viewer.dimensions(db) {
    if not saved.is_archived { add_rows(edit sheet, summarize(db, viewer, id, saved)) }
  }

  sheets.download("dimensions.csv", sheet)
}

fn add_rows(edit sheet: csv.Writer, shown: Summary) {
  // A range that has been reopened is left out, so that nobody builds to it.
  agreed = if shown.status is :reopened { none } else { shown.agreement?.range }
  about: List<Text> = [shown.details.name, shown.unit, shown.status.title]
  if shown.limits.is_empty() {
    sheet.write_row(about + ends_of(agreed) + List.filled(5, Text("")))
  }

  for limits in shown.limits {
    sheet.write_row(copy about + ends_of(agreed) + cells_of(limits))
  }
}

fn cells_of(limits: NamedLimits) -> List<Text> {
  NamedLimits { discipline, specialist, range, reason, .. } = limits
  [discipline.title, specialist, number(range.low), number(range.high), reason]
}

fn ends_of(range: Range?) -> List<Text> {
  if range is some(it) { [number(it.low), number(it.high)] } else { ["", ""] }
}

// The design as a spreadsheet, with a row for each specialist's limits on each dimension.
import csv
import server/backend
import server/http { Request, Response, SignedIn }
import server/sheets
import server/verbs { Verbs }
import ../share/disciplines { Discipline }
import ../share/ranges { number }
import ../share/spans { Span }
import ./access
import ./dimension { Dimension }
import ./state { database, State }
import ./summary { NamedLimits, Summary, summarize }

const headings: List<Text> = [
  "Dimension", "Unit", "Status", "Agreed lowest", "Agreed highest",
  "Discipline", "Specialist", "Lowest", "Highest", "Reason",
  "To be confirmed", "Not heard from", "Formula",
]

// What people type is marked as words, so that a spreadsheet won't take 32-11 for a date.
const formats: List<csv.ColumnFormat> = [
  :words, :words, :general, :general, :general,
  :general, :words, :general, :general, :words,
  :general, :general, :words,
]

pub fn add_download(edit router: backend.Router) {
  router.read("GET /dimensions.csv", (caller: SignedIn<Text>, request: Request) => {
    database.read(request, db => download(db, caller))
  })
}

pub fn download(db: State, caller: SignedIn<Text>) -> Response {
  viewer = access.downloader(caller)
  var sheet = csv.Writer.for_people(',', formats)
  sheet.write_row(headings)
  for (id, saved) in viewer.dimensions(db) {
    if not saved.is_archived {
      add_rows(edit sheet, saved, summarize(db, viewer, id, saved))
    }
  }

  sheets.download("dimensions.csv", sheet)
}

fn add_rows(edit sheet: csv.Writer, saved: Dimension, shown: Summary) {
  // A range that has been reopened is left out, so that nobody builds to it.
  agreed = if saved.is_stack_up() {
    shown.agreed_span
  } else {
    saved.standing_range().map(spans.of)
  }

  about: List<Text> = [shown.details.name, shown.unit, shown.status.title]
  unheard = Discipline.all.filter(it => not saved.has_heard(it))
  ending: List<Text> = [unheard.map(it => Text(it.title)).join(", "), shown.formula]
  if shown.limits.is_empty() {
    sheet.write_row(about + ends_of(agreed) + List.filled(6, Text("")) + ending)
  }

  for limits in shown.limits {
    sheet.write_row(copy about + ends_of(agreed) + cells_of(limits) + copy ending)
  }
}

fn cells_of(limits: NamedLimits) -> List<Text> {
  NamedLimits { discipline, specialist, range, reason, is_confirmed, .. } = limits
  [
    discipline.title,
    specialist,
    number(range.low),
    number(range.high),
    reason,
    if is_confirmed { "" } else { "yes" },
  ]
}

fn ends_of(span: Span?) -> List<Text> {
  if span is some(it) { [number(it.low), number(it.high)] } else { ["", ""] }
}

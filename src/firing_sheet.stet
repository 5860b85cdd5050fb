// The deck crew's firing sheet, as CSV.
import csv
import server/db { Tx }
import server/http
import server/sheets
import server/verbs { Verbs }
import ./access { Aboard }
import ./budget { BottleSize }
import ./casts { CastView }
import ./lock
import ./planner { Window }
import ./pouring { Bottle, Draw }
import ./requests { RequestView }

pub fn add_routes(edit router: http.Router<Text>) {
  router.query("GET /cruises/:cruise/casts/:cast/sheet.csv", download)
}

fn download(caller: Aboard, edit tx: Tx, cast: Int) -> http.Response {
  // The sheet is made from the saved cast that was asked for, and that cast's requests.
  claim before write_sheet(shown, listed) {
    (any casts.show_cast(_, _, id) returned planned { id == cast and identical(planned, shown) })
      and any requests.of_cast(_, _, id) returned asked { id == cast and asked == listed }
  }

  claim before sheets.download(_, sheet) {
    any write_sheet returned written { identical(sheet, written) }
  }

  // Only a locked cast's sheet can pass for the one to fire, by its name or by any of its rows.
  claim before sheets.download(name, _) {
    last casts.show_cast returned shown
      and name == if shown.is_locked { "cast-{cast}.csv" } else { "cast-{cast}-draft.csv" }
  }

  claim before csv.Writer.write_row(_, cells) {
    last casts.show_cast returned shown
      and (shown.is_locked
        or cells.last() == if csv.Writer.write_row.calls.size == 0 { "status" } else { "DRAFT" })
  }

  // Nobody gets a sheet that's known to be unsafe.
  claim before write_sheet(shown, _) { shown.unsafe_bottom_dm is none }

  planned = casts.show_cast(caller, edit tx, cast)
  lock.check_sheet_is_safe(planned.unsafe_bottom_dm)

  asked = requests.of_cast(edit tx, caller, cast)
  name = if planned.is_locked { "cast-{cast}.csv" } else { "cast-{cast}-draft.csv" }
  sheets.download(name, write_sheet(planned, asked))
}

fn write_sheet(planned: CastView, asked: [RequestView]) -> csv.Writer {
  claim before bottles_of(shown, listed) { identical(shown, planned) and listed == asked }

  // There's a header, and then a row for each bottle in turn, with a cell under each heading.
  claim last bottles_of returned closed and csv.Writer.write_row.calls.size == 1 + closed.size
  claim before csv.Writer.write_row(_, cells) {
    headings = columns_of(planned)
    number = csv.Writer.write_row.calls.size
    cells.size == headings.size
      and if number == 0 {
        every at, column in headings { cells[at] == column.name }
      } else {
        last bottles_of returned closed
          and closed.get(number - 1) is some(bottle)
          and every at, column in headings {
            shows(cells[at], column, number, bottle, served_by(bottle, planned, asked))
          }
      }
  }

  (columns, bottles) = (columns_of(planned), bottles_of(planned, asked))
  var sheet = csv.Writer.for_people(',', columns.map(column => column.format))
  sheet.write_row(columns.map(column => "{column.name}"))
  for at, bottle in bottles {
    served = served_by(bottle, planned, asked)
    sheet.write_row(columns.map(column => column.cell(planned.name, at + 1, bottle, served)))
  }

  sheet
}

// The bottom is all that can differ between a locked cast's downloads, and it isn't on the sheet.
pub proof fn bottom_is_ignored(planned: CastView, bottom_dm: Int, asked: [RequestView]) {
  require Int.min_value() <= bottom_dm <= Int.max_value()
  claim identical(
    write_sheet(CastView { ..planned, bottom_dm }, asked),
    write_sheet(planned, asked),
  )
}

// ## Columns

type Sheets = every_sheet | budgeted | drafts

// From left to right. A column's name is its heading.
table Column | shown_on: Sheets | format: csv.ColumnFormat {
  cast       | :every_sheet     | :words
  bottle     | :every_sheet     | :general
  depth_m    | :every_sheet     | :general
  depth_dm   | :every_sheet     | :general
  labs       | :every_sheet     | :words
  requests   | :every_sheet     | :words
  draws      | :budgeted        | :words
  left_ml    | :budgeted        | :general
  status     | :drafts          | :general
}

fn columns_of(planned: CastView) -> List<Column> {
  claim result == Column.all.filter(column => belongs_on(planned, column))

  Column.all.filter(column => match column.shown_on {
    :every_sheet => true
    :budgeted => planned.bottle_ml is not none
    :drafts => not planned.is_locked
  })
}

type Meters = Decimal(1)

fn Column.cell(self, cast_name: Str, number: Int, bottle: Bottle, served: [RequestView]) -> Text {
  match self {
    :cast => cast_name
    :bottle => "{number}"
    :depth_m => Meters.units(bottle.depth).text()
    :depth_dm => "{bottle.depth}"
    :labs => labs_of(served)
    :requests => ids_of(served)
    :draws => amounts_of(bottle.draws)
    :left_ml => "{bottle.left_ml}"
    :status => "DRAFT"
  }
}

fn labs_of(served: [RequestView]) -> Text {
  var labs = served.map(request => request.lab).sorted()
  labs.dedup()
  labs.join("; ")
}

fn amounts_of(draws: [Draw]) -> Text {
  draws.map(draw => "{draw.request.lab}: {draw.ml}").join("; ")
}

fn ids_of(served: [RequestView]) -> Text { served.map(request => "{request.id.value}").join("; ") }

// ## Rows

// Bottles are fired on the way up, so the first is the deepest.
fn bottles_of(planned: CastView, asked: [RequestView]) -> List<Bottle> {
  // With a budget, they're the ones that are poured.
  claim if planned.bottle_ml is some(size) {
    any pouring.bottles(shown, ml, listed) returned closed {
      identical(shown, planned) and ml == size and listed == asked and result == closed
    }
  }

  // With none, there's one for each firing. The sheet then has no columns for their water.
  claim if planned.bottle_ml is none {
    result.map(bottle => bottle.depth) == planned.firings_dm.value.reversed()
  }

  if planned.bottle_ml is some(ml) { return pouring.bottles(planned, ml, asked) }
  planned.firings_dm.value.reversed().map(depth => Bottle { depth, draws: [], left_ml: 0 })
}

// Returns the requests that a bottle's row lists.
fn served_by(bottle: Bottle, planned: CastView, asked: [RequestView]) -> List<RequestView> {
  claim if planned.bottle_ml is not none { result == bottle.draws.map(draw => draw.request) }
  claim if planned.bottle_ml is none and bottle.depth >= 0 {
    result == asked.filter(
      request => -request.tolerance_dm <= bottle.depth - request.depth_dm <= request.tolerance_dm
    )
  }

  if planned.bottle_ml is not none { return bottle.draws.map(draw => draw.request) }
  asked.filter(
    request => Window { depth: request.depth_dm, tolerance: request.tolerance_dm }.has(bottle.depth)
  )
}

// ## What the claims ask

spec fn belongs_on(planned: CastView, column: Column) -> Bool {
  match column {
    :draws | :left_ml => planned.bottle_ml is not none
    :status => not planned.is_locked
    else => true
  }
}

spec fn shows(
  cell: Text,
  column: Column,
  number: Int,
  bottle: Bottle,
  served: [RequestView],
) -> Bool {
  match column {
    :bottle => cell == "{number}"
    :depth_m => cell == Meters.units(bottle.depth).text()
    :depth_dm => cell == "{bottle.depth}"
    :requests => cell == ids_of(served)
    :draws => cell == amounts_of(bottle.draws)
    :left_ml => cell == "{bottle.left_ml}"
    :status => cell == "DRAFT"
    :cast | :labs => true  // These are only tested.
  }
}

// The deck crew's firing sheet, as CSV.
import csv
import server/db { Tx }
import server/http
import server/sheets
import server/verbs { Verbs }
import ./access { Aboard }
import ./budget { BottleSize }
import ./casts { CastView }
import ./lock
import ./planner { Window }
import ./pouring { Bottle, Draw }
import ./requests { RequestView }

pub fn add_routes(edit router: http.Router<Text>) {
  router.query("GET /cruises/:cruise/casts/:cast/sheet.csv", download)
}

type Meters = Decimal(1)

// For the six columns that every sheet has.
const column_formats: List<csv.ColumnFormat> = [
  :words,
  :general,
  :general,
  :general,
  :words,
  :words,
]

fn download(caller: Aboard, edit tx: Tx, cast: Int) -> http.Response {
  // The sheet is made from the saved cast that was asked for, and that cast's requests.
  claim before write_sheet(shown, listed) {
    (any casts.show_cast(_, _, id) returned planned { id == cast and identical(planned, shown) })
      and any requests.of_cast(_, _, id) returned asked { id == cast and asked == listed }
  }

  claim before sheets.download(_, sheet) {
    any write_sheet returned written { identical(sheet, written) }
  }

  // Only a locked cast's sheet can pass for the one to fire, by its name or by any of its rows.
  claim before sheets.download(name, _) {
    last casts.show_cast returned shown
      and name == if shown.is_locked { "cast-{cast}.csv" } else { "cast-{cast}-draft.csv" }
  }

  claim before csv.Writer.write_row(_, cells) {
    last casts.show_cast returned shown
      and (shown.is_locked
        or cells.last() == if csv.Writer.write_row.calls.size == 0 { "status" } else { "DRAFT" })
  }

  // Nobody gets a sheet that's known to be unsafe.
  claim before write_sheet(shown, _) { shown.unsafe_bottom_dm is none }

  planned = casts.show_cast(caller, edit tx, cast)
  lock.check_sheet_is_safe(planned.unsafe_bottom_dm)

  asked = requests.of_cast(edit tx, caller, cast)
  name = if planned.is_locked { "cast-{cast}.csv" } else { "cast-{cast}-draft.csv" }
  sheets.download(name, write_sheet(planned, asked))
}

fn write_sheet(planned: CastView, asked: [RequestView]) -> csv.Writer {
  claim if planned.bottle_ml is some(size) {
    any write_budget_sheet(shown, ml, listed) returned written {
      identical(shown, planned) and ml == size and listed == asked and identical(result, written)
    }
  } else {
    any write_plain_sheet(shown, listed) returned written {
      identical(shown, planned) and listed == asked and identical(result, written)
    }
  }

  bottle_ml = planned.bottle_ml else return write_plain_sheet(planned, asked)
  write_budget_sheet(planned, bottle_ml, asked)
}

// The bottom is all that can differ between a locked cast's downloads, and it isn't on the sheet.
pub proof fn bottom_is_ignored(planned: CastView, bottom_dm: Int, asked: [RequestView]) {
  require Int.min_value() <= bottom_dm <= Int.max_value()
  claim identical(
    write_sheet(CastView { ..planned, bottom_dm }, asked),
    write_sheet(planned, asked),
  )
}

// Bottles are fired on the way up, so the first is the deepest.
fn write_plain_sheet(planned: CastView, asked: [RequestView]) -> csv.Writer {
  // Below the header there's one row for each firing, with its bottle's number and its depth.
  claim csv.Writer.write_row.calls.size == 1 + planned.firings_dm.value.size
  claim before csv.Writer.write_row(_, cells) {
    csv.Writer.write_row.calls.size == 0
      or (is_row_of(planned.firings_dm.value, csv.Writer.write_row.calls.size, cells)
        and cells.size == if planned.is_locked { 6 } else { 7 })
  }

  // Each lists the requests that are served at its depth.
  claim before csv.Writer.write_row(_, cells) {
    csv.Writer.write_row.calls.size == 0
      or (last served_at(depth, listed) returned served
        and cells[3] == "{depth}"
        and listed == asked
        and cells[5] == ids_of(served))
  }

  var sheet = csv.Writer.for_people(',', column_formats)
  header: List<Text> = ["cast", "bottle", "depth_m", "depth_dm", "labs", "requests"]
  sheet.write_row(header + if_draft(planned, "status"))
  for at, depth in planned.firings_dm.value.reversed() {
    served = served_at(depth, asked)
    sheet.write_row(
      [
        planned.name,
        "{at + 1}",
        Meters.units(depth).text(),
        "{depth}",
        labs_of(served),
        ids_of(served),
      ] + if_draft(planned, "DRAFT")
    )
  }

  sheet
}

fn write_budget_sheet(
  planned: CastView,
  bottle_ml: BottleSize,
  asked: [RequestView],
) -> csv.Writer {
  // Below the header there's one row for each bottle that's poured, with what's drawn from it.
  claim before pouring.bottles(shown, ml, listed) {
    identical(shown, planned) and ml == bottle_ml and listed == asked
  }

  claim last pouring.bottles returned closed and csv.Writer.write_row.calls.size == 1 + closed.size
  claim before csv.Writer.write_row(_, cells) {
    csv.Writer.write_row.calls.size == 0
      or (last pouring.bottles returned closed
        and closed.get(csv.Writer.write_row.calls.size - 1) is some(bottle)
        and cells.size == (if planned.is_locked { 8 } else { 9 })
        and shows(bottle, csv.Writer.write_row.calls.size, cells)
        and cells[5] == ids_of(bottle.draws.map(draw => draw.request))
        and cells[6] == amounts_of(bottle.draws))
  }

  bottles = pouring.bottles(planned, bottle_ml, asked)
  var sheet = csv.Writer.for_people(',', column_formats + [:words, :general])
  header: List<Text> = [
    "cast", "bottle", "depth_m", "depth_dm", "labs", "requests", "draws", "left_ml",
  ]
  sheet.write_row(header + if_draft(planned, "status"))
  for at, bottle in bottles {
    served = bottle.draws.map(draw => draw.request)
    sheet.write_row(
      [
        planned.name,
        "{at + 1}",
        Meters.units(bottle.depth).text(),
        "{bottle.depth}",
        labs_of(served),
        ids_of(served),
        amounts_of(bottle.draws),
        "{bottle.left_ml}",
      ] + if_draft(planned, "DRAFT")
    )
  }

  sheet
}

// An unlocked cast's sheet has one more cell at the end of each row.
fn if_draft(planned: CastView, cell: Text) -> List<Text> {
  if planned.is_locked { [] } else { [cell] }
}

spec fn shows(bottle: Bottle, number: Int, cells: [Text]) -> Bool {
  cells[1] == "{number}"
    and cells[2] == Meters.units(bottle.depth).text()
    and cells[3] == "{bottle.depth}"
    and cells[7] == "{bottle.left_ml}"
}

spec fn is_row_of(firings: [Int], bottle: Int, cells: [Text]) -> Bool {
  1 <= bottle <= firings.size
    and cells[1] == "{bottle}"
    and cells[2] == Meters.units(firings[firings.size - bottle]).text()
    and cells[3] == "{firings[firings.size - bottle]}"
}

fn served_at(depth: Int, asked: [RequestView]) -> List<RequestView> {
  claim if depth >= 0 {
    result == asked.filter(
      request => -request.tolerance_dm <= depth - request.depth_dm <= request.tolerance_dm
    )
  }

  asked.filter(
    request => Window { depth: request.depth_dm, tolerance: request.tolerance_dm }.has(depth)
  )
}

fn labs_of(served: [RequestView]) -> Text {
  var labs = served.map(request => request.lab).sorted()
  labs.dedup()
  labs.join("; ")
}

fn amounts_of(draws: [Draw]) -> Text {
  draws.map(draw => "{draw.request.lab}: {draw.ml}").join("; ")
}

fn ids_of(served: [RequestView]) -> Text { served.map(request => "{request.id.value}").join("; ") }

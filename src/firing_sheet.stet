// The deck crew's firing sheet, as CSV.
import csv
import server/db { Tx }
import server/http
import server/sheets
import server/verbs { Verbs }
import ./access { Aboard }
import ./casts
import ./planner { Window }
import ./requests

pub fn add_routes(edit router: http.Router<Text>) {
  router.query("GET /cruises/:cruise/casts/:cast/sheet.csv", download)
}

type Meters = Decimal(1)

// Bottles are fired on the way up, so the first is the deepest.
fn download(caller: Aboard, edit tx: Tx, cast: Int) -> http.Response {
  planned = casts.show_cast(caller, edit tx, cast)
  asked = requests.of_cast(edit tx, caller, cast)

  var sheet = csv.Writer.for_people(',', [:words, :general, :general, :general, :words, :words])
  sheet.write_row(["cast", "bottle", "depth_m", "depth_dm", "labs", "requests"])
  for at, depth in planned.firings_dm.value.reversed() {
    served = asked.filter(
      request => Window { depth: request.depth_dm, tolerance: request.tolerance_dm }.has(depth)
    )
    var labs = served.map(request => request.lab).sorted()
    labs.dedup()

    sheet.write_row([
      planned.name,
      "{at + 1}",
      Meters.units(depth).text(),
      "{depth}",
      labs.join("; "),
      served.map(request => "{request.id.value}").join("; "),
    ])
  }

  sheets.download("cast-{cast}.csv", sheet)
}

// The largest layout that the limits allow, and the replies about it.
import json { Json }
import web

pub const row_count = 250
pub const row_length = 2_000

pub data Group is Json { row: Text, panels: List<Text> }
pub data Plan is Json { covered_count: Int, missed_count: Int, runs: List<Group> }

// The panels are 1 m by 2 m, and the rows are 5 m apart.
pub fn put_row(api: web.Client, site: Str, row: Int) {
  put_panels(api, site, row, (at, right, up) => (at + right, row * 5 + up * 2))
}

// `corner` is given a panel's number, and then 0 or 1 for its left or right and its bottom or top.
// The names are padded with zeros to `digits`.
pub fn put_panels(
  api: web.Client,
  site: Str,
  row: Int,
  corner: fn(Int, Int, Int) -> (Int, Int),
  digits: Size = 1,
) {
  panels = List.filled_by(row_length, at => {
    corners = [(0, 0), (1, 0), (1, 1), (0, 1)].map(((right, up)) => {
      (x, y) = corner(at, right, up)
      json.object().put("x", x).put("y", y).finish()
    })

    "\{\"name\":\"{at.zero_pad(digits)}\",\"corners\":[{corners.join(",")}]}"
  })

  body = "\{\"panels\":[{panels.join(",")}]}"
  _ = api.request("/sites/{site}/rows/{row.zero_pad(digits)}", web.Request {
    method: "PUT",
    body: :bytes("application/json", body),
  })
}

// The corners of a rectangle, as an upload gives them.
pub fn area(west: Int, south: Int, east: Int, north: Int) -> Text {
  "{west},{south},{east},{south},{east},{north},{west},{north}"
}

pub fn timed_get<T: Json + Owned>(api: web.Client, what: Str, path: Url) -> T {
  started = Clock.monotonic()
  reply = api.request(path, web.Request { max_body: 200 << 20 })
  Console.print("{what}: {Clock.monotonic() - started}")
  json.decode<T>(reply.body)
}

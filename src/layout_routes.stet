// The routes for a site's layout, which is supplied a row at a time.
import error
import json { Json }
import server/http { Request, Response, SignedIn }
import server/private_rows { Private }
import server/verbs { Verbs }
import ./access
import ./ground { Point, Quad, convex_rule }
import ./layout { Label, Panel, Row, RowError }
import ./paging { Listing, Wanted }
import ./state { database }

pub fn add_routes(edit router: http.Router<Text>) {
  router.with(http.Options { max_body: 2 << 20 }, group => {
    group.write("PUT /sites/:site/rows/:row", put_row)
  })

  router.read("GET /sites/:site/rows", list_rows)
  router.read("GET /sites/:site/rows/:row", show_row)
  router.write("DELETE /sites/:site/rows/:row", delete_row)
}

data PanelBody is Json { name: Label, corners: [Point; 4] }
data RowBody is Json { panels: List<PanelBody> }
data RowSummary is Json { name: Text, panel_count: Int }

fn RowBody.to_row(self) -> Row {
  var panels = List<Panel>()
  for at, panel in @panels {
    [a, b, c, d] = panel.corners
    outline = error.check_field("panels[{at}].corners", Quad.through(a, b, c, d), convex_rule)
    panels.push(Panel { name: panel.name, outline })
  }

  Row(panels) catch e { fail error.bad_request(explain(e), code: "{e}") }
}

table explain(problem: RowError) -> error.Sentence {
  :no_panels       => "A row needs at least one panel."
  :too_many_panels => "A row can have at most 2,000 panels."
  :repeated_name   => "Two panels in the row have the same name."
}

fn put_row(
  caller: SignedIn<Text>,
  request: Request,
  site: Str,
  row: Str,
  body: RowBody,
) -> Response {
  name = layout.read_label("row", row)
  new_row = body.to_row()
  database.write(request, caller, (state, tx) => {
    _ = access.writer_for(state, tx, site, :manage)
    state.rows.put((site, name), Private(site, new_row))
    http.json_of(200, RowSummary { name, panel_count: new_row.panels.size })
  })
}

fn list_rows(
  caller: SignedIn<Text>,
  request: Request,
  site: Str,
  wanted: Wanted,
) -> Listing<RowSummary> {
  database.read(request, state => {
    viewer = access.viewer_for(state, caller, site)
    rows = state.rows.all().under(site)
    paging.listing(rows.page(wanted.from, wanted.limit, ((_, name), stored) => {
      RowSummary { name, panel_count: viewer.open(stored).panels.size }
    }))
  })
}

fn show_row(caller: SignedIn<Text>, request: Request, site: Str, row: Str) -> RowBody {
  database.read(request, state => {
    found = access.row(state, access.viewer_for(state, caller, site), row)
    RowBody {
      panels: found.panels.map(it => PanelBody { name: it.name, corners: it.outline.corners() }),
    }
  })
}

fn delete_row(caller: SignedIn<Text>, request: Request, site: Str, row: Str) -> Response {
  database.write(request, caller, (state, tx) => {
    _ = access.row(state, access.writer_for(state, tx, site, :manage), row)
    state.rows.remove((site, row))
    http.empty(204)
  })
}

// The panels of a site, in their rows.
import error
import server/store
import ./ground { Metres, Point, Quad, spread }

const max_panels_per_row = 2_000

const label_characters = ascii_set_where(c => c is 'a'..='z' | 'A'..='Z' | '0'..='9' | '-' | '_')

// The name of a row, a launch point, or a panel in its row. It can go in a path as it is.
pub type Label = Text
  where 1 <= it.size <= 40 and it.bytes.all(c => label_characters.has(c)),
    "must have 1 to 40 letters, digits, hyphens or underscores"

// Reads a name from a request's path, or fails with 400. Stet only takes a `where`'s message in
// quotes, and doesn't hand it out, so the words are here too. rows.tests checks that they agree.
pub fn read_label(field: Str, name: Str) -> Label {
  error.check_field(
    field,
    Label.of(name),
    "must have 1 to 40 letters, digits, hyphens or underscores",
  )
}

pub data Panel { name: Label, outline: Quad }

// The panels are in order along the row.
pub type Row { pub readonly panels: List<Panel> }
pub Row is store.Row, Equal

pub type RowError = no_panels | too_many_panels | repeated_name

// The panels may come in any order. They're put from west to east, or from south to north if the
// row is longer that way.
pub fn Row.new(panels: [Panel]) -> Row {
  claim succeeds == (1 <= panels.size <= 2_000 and panels.all_distinct(panel => panel.name))
  claim if succeeds {
    is_permutation(result.panels, panels) and result.has_unique_names()
  }

  claim if succeeds {
    result.rises(centre => centre.x) or result.rises(centre => centre.y)
  }

  // They're in order along the row, and not across it, so a pilot never has to turn back.
  claim if succeeds and is_longer(panels, centre => centre.x, centre => centre.y) {
    result.rises(centre => centre.x)
  }

  claim if succeeds and is_longer(panels, centre => centre.y, centre => centre.x) {
    result.rises(centre => centre.y)
  }

  if panels.is_empty() { fail RowError.no_panels }
  if panels.size > max_panels_per_row { fail RowError.too_many_panels }
  if Set.of(panels.map(panel => panel.name)).size < panels.size { fail RowError.repeated_name }

  runs_east = is_east_to_west(panels)
  Row { panels: panels.sorted_by(panel => position(panel.outline.centre(), runs_east)) }
}

// Replies give a panel by its name. Every row comes from `Row.new`, so this is true of them all,
// but it isn't a claim on the type, since the prover then can't follow a walk over the stored rows.
pub spec fn Row.has_unique_names(self) -> Bool { @panels.all_distinct(panel => panel.name) }

// Some two centres are further apart one way than any two are the other way.
spec fn is_longer(
  panels: [Panel],
  along: fn(Point) -> Metres,
  across: fn(Point) -> Metres,
) -> Bool {
  any first in panels, last in panels {
    every one in panels, other in panels {
      along(last.outline.centre()).units - along(first.outline.centre()).units
        > across(other.outline.centre()).units - across(one.outline.centre()).units
    }
  }
}

spec fn Row.rises(self, measure: fn(Point) -> Metres) -> Bool {
  every i in 1..@panels.size {
    measure(@panels[i - 1].outline.centre()) <= measure(@panels[i].outline.centre())
  }
}

fn is_east_to_west(panels: [Panel]) -> Bool {
  require not panels.is_empty()
  claim if is_longer(panels, centre => centre.x, centre => centre.y) { result }
  claim if is_longer(panels, centre => centre.y, centre => centre.x) { not result }

  spread(panels.map(panel => panel.outline.centre().x.units))
    >= spread(panels.map(panel => panel.outline.centre().y.units))
}

fn position(point: Point, runs_east: Bool) -> (Int, Int) {
  if runs_east { (point.x.units, point.y.units) } else { (point.y.units, point.x.units) }
}

// These are the names of all the panels that lie wholly within the footprint, and of no others.
pub spec fn Row.has_within(self, footprint: Quad, names: [Label]) -> Bool {
  (every name in names {
    any panel in @panels { panel.name == name and footprint.contains(panel.outline) }
  })
    and every panel in @panels {
      if footprint.contains(panel.outline) { names.has(panel.name) }
    }
}

// The names of the panels that lie wholly within a picture's footprint.
pub fn Row.names_within(self, footprint: Quad) -> List<Label> {
  claim @has_within(footprint, result)

  @panels.filter(panel => footprint.contains(panel.outline)).map(panel => panel.name)
}

// Which panels a survey's pictures cover.
import ./enclosure { Enclosure }
import ./ground { Quad }
import ./layout { Panel, Row }

// Higher is sharper. The scale is whichever one the pilots use.
pub type Score = Decimal(3)
pub type Sharpness = Score where it >= 0

// What coverage needs to know of a picture.
pub data Shot { footprint: Quad, sharpness: Sharpness }

pub fn Shot.is_sharp_enough(self, min_sharpness: Sharpness) -> Bool { @sharpness >= min_sharpness }

// The spec's rule: one sufficiently sharp picture contains all four of the panel's corners.
pub spec fn is_covered(panel: Quad, shots: [Shot], min_sharpness: Sharpness) -> Bool {
  any shot in shots {
    shot.sharpness >= min_sharpness
      and every corner in panel.corners() { shot.footprint.has(corner) }
  }
}

// The footprints of the pictures that are sharp enough. They're in nested groups of similar ones,
// so that a panel is tried against few of them, even where thousands overlap.
pub type Coverage { root: Group }

type Group = few(List<Quad>) | halves(Enclosure, Group, Group)

const max_ungrouped = 8

pub fn Coverage.new(shots: [Shot], min_sharpness: Sharpness) -> Coverage {
  claim every panel: Quad {
    result.covers(panel) == is_covered(panel, shots, min_sharpness)
  }

  sharp = shots.filter(shot => shot.is_sharp_enough(min_sharpness))
  footprints = sharp.map(shot => shot.footprint)
  prove every shot in shots {
    if shot.sharpness >= min_sharpness { footprints.has(shot.footprint) }
  }

  Coverage { root: group(footprints) }
}

pub fn Coverage.covers(self, panel: Quad) -> Bool { @root.covers(panel) }

// The row's missed panels, and the outlines of its covered ones. Both are in the row's order.
pub fn Coverage.sort_out(self, row: Row) -> (List<Panel>, List<Quad>) {
  claim result.0 == @missed_in(row) and result.1 == @covered_in(row)

  var missed = List<Panel>(), covered = List<Quad>()
  for panel in row.panels {
    if @covers(panel.outline) { covered.push(panel.outline) } else { missed.push(panel) }
  }

  (missed, covered)
}

pub spec fn Coverage.missed_in(self, row: Row) -> [Panel] {
  claim every panel in result { row.panels.has(panel) }

  row.panels.filter(panel => not @covers(panel.outline))
}

pub spec fn Coverage.covered_in(self, row: Row) -> [Quad] {
  claim every panel in row.panels {
    if @covers(panel.outline) { result.has(panel.outline) }
  }

  row.panels.filter(panel => @covers(panel.outline)).map(panel => panel.outline)
}

fn group(footprints: [Quad]) -> Group {
  claim every panel: Quad {
    result.covers(panel) == any footprint in footprints { footprint.contains(panel) }
  }

  claim terminates

  if footprints.size <= max_ungrouped { return :few(copy footprints) }

  axis = widest_axis(footprints)
  in_order = footprints.sorted_by(footprint => position(footprint, axis))
  middle = in_order.size / 2
  (first, second) = (in_order[..middle], in_order[middle..])
  around = Enclosure(footprints)

  // No footprint is lost in the split.
  prove every footprint in footprints { first.has(footprint) or second.has(footprint) }
  prove every footprint in footprints {
    every panel: Quad {
      if footprint.contains(panel) { around.contains(panel) }
    }
  } by {
    enclosure.contains_what_a_picture_does(around, footprint)
  }

  // allow(deep-input): each level halves the footprints, so 50,000 need 13 levels
  :halves(around, group(first), group(second))
}

fn Group.covers(self, panel: Quad) -> Bool {
  match self {
    :few(footprints) => footprints.any(footprint => footprint.contains(panel))
    :halves(around, first, second) => {
      around.contains(panel) and (first.covers(panel) or second.covers(panel))
    }
  }
}

// The x or the y of one of the four corners. A split on one separates pictures that differ in size
// or angle, as well as those that are far apart. Only the speed depends on the choice.
type Axis = Int where 0 <= it < 8

fn position(footprint: Quad, axis: Axis) -> Int {
  corner = footprint.corners()[axis / 2]
  if axis % 2 == 0 { corner.x.units } else { corner.y.units }
}

fn widest_axis(footprints: [Quad]) -> Axis {
  require not footprints.is_empty()

  spreads = List.filled_by(8, axis => ground.spread(footprints.map(it => position(it, axis))))
  spreads.find_max_by(spread => spread) else panic("there are axes")
}

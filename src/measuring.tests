// Measures the lines that are traced for a picture, for the tests of several modules.
import ./caves { survey_of }
import ./layout { Layout }
import ./outline { Strokes, Tube }
import ./plan_outline
import ./shapes { Flat, Line, Shape }

pub fn exact_length(lines: [Line]) -> F64 { lines.sum(line => (line.end - line.start).length()) }

// Returns the length to a tenth of a metre.
pub fn length(lines: [Line]) -> F64 { exact_length(lines).round_to(1) }

pub data TracedPlan {
  tubes: List<Tube>,
  walls: Strokes,
  centres: List<Strokes>,  // for each leg
}

pub fn plan_of(text: Str) -> TracedPlan {
  survey = survey_of(text)
  cave = Layout.of(survey)
  tubes = plan_outline.tubes_of(cave)
  traced = plan_outline.trace(cave, tubes)
  TracedPlan { tubes, walls: traced.walls, centres: plan_outline.leg_centres(cave, traced) }
}

// Says that nothing is dashed, and that no wall is drawn inside a passage.
pub fn is_all_open(text: Str) -> Bool {
  found = plan_of(text)
  found.are_legs_clear() and found.walls.dashed.is_empty()
}

// Says that no leg's centre line is dashed, and that no solid wall is drawn inside a passage.
pub fn TracedPlan.are_legs_clear(self) -> Bool {
  @centres.all(centre => centre.dashed.is_empty())
    and not @tubes.any(tube => @walls.solid.any(wall => is_well_inside(tube.shape, wall.at(0.5))))
}

fn is_well_inside(shape: Shape, point: Flat) -> Bool {
  depths = List.filled_by(shape.corners.size, at => {
    corner = shape.corners[at]
    (shape.after(at) - corner).normalize_or_zero().cross(point - corner)
  })

  depths.all(depth => depth > 0.001)
}

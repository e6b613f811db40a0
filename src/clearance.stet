// Checks that a line keeps clear of the sides of its glass, and of its own copies.
import ./corners
import ./gauge { Gauge }
import ./geometry { Segment }
import ./shape { Vertex }
import ./symmetry { Edge, Symmetry }
import ./window { Line }
import ./workpiece { Workpiece }

// A line doesn't pass nearer than this many millimeters to another line.
pub const min_gap = 0.02

// Nor does it make a point that's sharper than this many degrees.
pub const min_point_angle = 15.0

// The sides of a workpiece that start at the vertices in `near`.
pub type Walls { work: read Workpiece, near: [Vertex], gauge: Gauge }

pub fn Walls.new(work: Workpiece, near: [Vertex]) -> Walls {
  Walls { work, near, gauge: Gauge.new(near.map(vertex => work.region.shape.side_from(vertex))) }
}

// Whether a line, which runs along `segment`, keeps clear of them except at its ends.
pub fn Walls.are_clear_of(self, line: Line, segment: Segment) -> Bool {
  not @gauge.any_along(segment, min_gap, at => {
    edge = @work.region.edge_from(@near[at])
    edge.undirected() != line.lands_on?.undirected() and not edge.meets(line.edge)
  })
}

// Copies may share an end, if they don't make too sharp a point there.
pub fn clears_own_copies(work: Workpiece, edge: Edge, segment: Segment) -> Bool {
  symmetry = work.symmetry
  work.own_moves.all(move => {
    other = symmetry.moved_edge(edge, move)
    if not other.meets(edge) { return symmetry.segment(other).gap(segment) >= min_gap }

    other.undirected() == edge.undirected()
      or angle_between(symmetry, edge, other) >= min_point_angle - corners.angle_error
  })
}

// The edges have to share one end.
fn angle_between(symmetry: Symmetry, a: Edge, b: Edge) -> F64 {
  angle = geometry.turn(symmetry.segment(a).direction(), symmetry.segment(b).direction()).abs()
  if a.from == b.from or a.to == b.to { angle } else { 180.0 - angle }
}

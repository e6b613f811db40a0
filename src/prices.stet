// What makes one line better than another. A line costs its length in millimeters, and more if it
// makes sharp points or looks untidy.
import ./geometry
import ./regions { Region }
import ./shape { Shape }
import ./symmetry { Edge, Move, Node }
import ./workpiece { Workpiece }

// A point that's sharper than this many degrees makes a line dearer.
const easy_point_angle = 70.0
const pointiness_weight = 3.0

// It looks like a slip if a line misses a junction by less than this, and tidy if it ends on one.
const near_miss = 5.0
const near_miss_factor = 1.5
pub const junction_factor = 0.85

// The cost of a line's copies under these moves, which leave these parts.
pub fn cost(work: Workpiece, edge: Edge, moves: [Move], parts: [Region]) -> F64 {
  copies = Set.of(moves.map(move => work.symmetry.moved_edge(edge, move).undirected()))
  length = F64(copies.size) * work.symmetry.segment(edge).length()
  lead = length * untidiness(work, edge.from) * untidiness(work, edge.to)
  new_points = parts.sum(part => total_pointiness(part.shape)) - total_pointiness(work.region.shape)
  lead * (1.0 + pointiness_weight * new_points / F64(moves.size))
}

// How much dearer a line is for dividing the glass at one of its ends into these two angles.
pub fn points_factor(first: F64, second: F64) -> F64 {
  1.0 + pointiness_weight * (pointiness(first) + pointiness(second))
}

// How much dearer a line is for the way that it looks at this end.
fn untidiness(work: Workpiece, end: Node) -> F64 {
  if work.junctions.has(end) { return junction_factor }

  at = work.symmetry.point(end)
  is_near_miss =
    work.junctions.any(junction => geometry.distance(work.symmetry.point(junction), at) < near_miss)
  if is_near_miss { near_miss_factor } else { 1.0 }
}

fn pointiness(angle: F64) -> F64 {
  (max(easy_point_angle - angle, 0.0) / easy_point_angle).powi(2)
}

fn total_pointiness(shape: Shape) -> F64 {
  shape.vertices().sum(vertex => pointiness(shape.inside_angle(vertex)))
}

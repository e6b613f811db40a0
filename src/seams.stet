// Makes the cuts that the hobbyist asks for along the seams.
import ./design { SeamCut, cut_reach }
import ./network { weld_distance }
import ./symmetry { Edge }
import ./window { Window }

// The stretch of its seam that each cut stands for, running outward. Copies of a stretch come out
// the same. It's none if the cut's point is on a lead.
fn stretches(drawn: Window, cuts: [SeamCut]) -> List<Edge?> {
  (symmetry, leads, nodes) = (drawn.symmetry, drawn.leads(), drawn.original_nodes().keys().sorted())
  cuts.map(cut => {
    if leads.any(lead => lead.distance_to(cut.at) <= cut_reach) { return none }

    rim = symmetry.original_node(symmetry.node(cut.seam.end, weld_distance))
    stops = nodes.filter(node => node.is_toward(rim))
    radius = cut.seam.nearest(cut.at).length()
    beyond = try stops.find_where(stop => symmetry.point(stop).length() > radius)
    Edge { from: stops[beyond - 1], to: stops[beyond] }
  })
}

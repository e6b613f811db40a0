// A finished piece of glass, and the flags on it.
import ./corners { CornerLimit }
import ./geometry { Point }
import ./flaws { Kind }
import ./shape { Shape, Vertex }

// A flaw that's left in a finished piece.
pub data Flag { kind: Kind, at: Point }

pub type Piece {
  pub readonly shape: Shape,
  pub readonly corner_limit: CornerLimit,
  pub readonly flagged_corners: List<Vertex>,
  pub readonly other_flags: List<Flag>,
}
  // No inward corner is beyond the limit, unless it's flagged.
  claim every vertex: Vertex {
    if @shape.has_vertex(vertex) and @shape.inward_turn(vertex) > @corner_limit + 0.01 {
      @flagged_corners.has(vertex)
    }
  }

// A piece measures its own corners, so its caller can't leave one out.
pub fn Piece.new(
  take shape: Shape,
  corner_limit: CornerLimit,
  take other_flags: List<Flag>,
) -> Piece {
  claim identical(result.shape, shape) and identical(result.other_flags, other_flags)

  // Flagging every corner would keep the rule too, so only inward ones may be flagged.
  claim every vertex in result.flagged_corners { shape.inward_turn(vertex) > 0.0 }

  flagged_corners = shape.vertices().filter(vertex => corners.is_sharp(shape, vertex, corner_limit))
  Piece { shape, corner_limit, flagged_corners, other_flags }
}

pub fn Piece.flags(self) -> List<Flag> {
  claim every vertex in @flagged_corners {
    any flag in result {
      flag.kind == :corner and identical(flag.at, @shape.point(vertex))
    }
  }

  claim every other in @other_flags {
    any flag in result { identical(flag, other) }
  }

  @flagged_corners.map(vertex => Flag { kind: :corner, at: @shape.point(vertex) }) + @other_flags
}

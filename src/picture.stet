// A picture is a stack of colored shapes, each of which hides those below it.
import ./arcs { Arc, Span }
import ./color { Color }
import ./shapes { Shape }

// A lamp on the hub has no ring to cut, so it's given this one, in millimeters.
const smallest_radius = 0.0001

pub type Picture { layers: List<Layer> = [] }
type Layer { shape: Shape, color: Color }

// A stretch of a ring that has one color.
pub data Run { arc: Arc, color: Color }

type Piece { span: Span, layer: Size }

pub fn Picture.new() -> Picture { Picture {} }

pub fn Picture.add(edit self, take shape: Shape, color: Color) {
  @layers.push(Layer { shape, color })
}

// Returns what can be seen on a ring, in order of angle. No two runs overlap. Deciding what's
// hidden before anything is put in slots keeps a shape from showing at the edges of one that covers
// it.
pub fn Picture.runs(self, radius: F64) -> List<Run> {
  var pieces = List<Piece>()
  for index, layer in @layers {
    layer.shape.cut(max(radius, smallest_radius), span => pieces.push(Piece { span, layer: index }))
  }

  pieces.sort_by_int(piece => piece.span.start)

  // The heap has each piece that has begun. One that has ended is dropped when it comes to the top.
  var runs = List<Run>(), begun = Heap<Piece>(), angle = 0
  for next in 0..=pieces.size {
    until = if next < pieces.size { pieces[next].span.start } else { arcs.full_turn }
    while angle < until and begun.peek() is some(top) {
      end = min(top.span.end, until)
      if end <= angle {
        begun.pop(is_above)
        continue
      }

      extend(edit runs, angle, end, @layers[top.layer].color)
      angle = end
    }

    angle = until
    if next < pieces.size { begun.push(pieces[next], is_above) }
  }

  runs
}

fn is_above(a: Piece, b: Piece) -> Bool { a.layer > b.layer }

// Adds a run, or lengthens the last one if the new one continues it.
fn extend(edit runs: List<Run>, start: Int, end: Int, color: Color) {
  if not runs.is_empty() {
    edit last = runs[runs.size - 1]
    if last.color == color and last.arc.start + last.arc.length == start {
      last.arc.length = end - last.arc.start
      return
    }
  }

  runs.push(Run { arc: Arc { start, length: end - start }, color })
}

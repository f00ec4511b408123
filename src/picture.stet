// A picture is a stack of colored shapes, each of which hides those below it.
import ./arcs { Arc, Span, full_turn }
import ./bent { Sketch }
import ./color { Color }
import ./rig { Micrometers }
import ./shapes { Shape }

// A lamp on the hub has no ring to cut a flat shape with, so it's given this one, in millimeters.
const smallest_radius = 0.0001

pub type Picture { layers: List<Layer> = [] }
type Layer { figure: Figure, color: Color }

// Every ring looks at every layer, so the box keeps a layer from growing to the size of a sketch.
type Figure = flat(Shape) | bent(Box<Sketch>)

// A stretch of a ring that has one color.
pub data Run { arc: Arc, color: Color }

type Piece { span: Span, layer: Size, color: Color }

pub fn Picture.new() -> Picture { Picture {} }

pub fn Picture.add(edit self, take shape: Shape, color: Color) {
  @layers.push(Layer { figure: :flat(shape), color })
}

pub fn Picture.add_bent(edit self, take sketch: Sketch, color: Color) {
  @layers.push(Layer { figure: :bent(Box.of(sketch)), color })
}

pub spec fn Run.end(self) -> Int { @arc.start + @arc.length }

// The runs are in order, no two overlap, and none goes on past the starting angle.
pub spec fn are_apart(runs: [Run]) -> Bool {
  every at, run in runs {
    run.end() <= if at + 1 < runs.size { runs[at + 1].arc.start } else { full_turn }
  }
}

// Returns what can be seen on a ring. Deciding what's hidden before anything is put in slots keeps
// a shape from showing at the edges of one that covers it.
pub fn Picture.runs(self, radius: Micrometers) -> List<Run> {
  claim are_apart(result)
  claim every at in 0..full_turn { is_seen(@pieces(radius), at, color_at(result, at)) }

  // What a sketch paints is seen, in its own color or that of a later shape.
  claim every index, layer in @layers {
    if layer.figure is :bent(sketch) {
      every span in sketch.spans(radius) {
        every at in span.start..span.end {
          any top in index..@layers.size { color_at(result, at) == @layers[top].color }
        }
      }
    }
  }

  uncovered(@pieces(radius))
}

// Returns the spans in which the shapes meet a ring, in the order that they start.
fn Picture.pieces(self, radius: Micrometers) -> List<Piece> {
  claim every piece in result {
    piece.layer < @layers.size and piece.color == @layers[piece.layer].color
  }

  claim every index, layer in @layers {
    if layer.figure is :bent(sketch) { has_spans(result, sketch.spans(radius), index) }
  }

  flat_radius = max(rig.millimeters(radius), smallest_radius)
  var pieces = List<Piece>()
  for index, layer in @layers {
    invariant every piece in pieces {
      piece.layer < index and piece.color == @layers[piece.layer].color
    }

    invariant every done in 0..index {
      if @layers[done].figure is :bent(sketch) { has_spans(pieces, sketch.spans(radius), done) }
    }

    match layer.figure {
      :flat(shape) => shape.cut(flat_radius, span => {
        pieces.push(Piece { span, layer: index, color: layer.color })
      })
      :bent(sketch) => pieces.append(sketch.spans(radius)
        .map(span => Piece { span, layer: index, color: layer.color }))
    }
  }

  pieces.sort_by_int(piece => piece.span.start)
  pieces
}

spec fn has_spans(pieces: [Piece], spans: [Span], layer: Int) -> Bool {
  every span in spans {
    any piece in pieces { piece.span == span and piece.layer == layer }
  }
}

spec fn color_at(runs: [Run], angle: Int) -> Color? {
  last = runs.last() else return none
  if last.arc.start <= angle < last.end() { return last.color }
  color_at(runs[..runs.size - 1], angle)
}

// Whether this is the color of the top piece at an angle, or none if there's no piece there.
spec fn is_seen(pieces: [Piece], angle: Int, seen: Color?) -> Bool {
  if seen is some(color) {
    any top in pieces { top.color == color and is_top(pieces, top, angle) }
  } else {
    every piece in pieces { not piece.span.has(angle) }
  }
}

spec fn is_top(pieces: [Piece], top: Piece, angle: Int) -> Bool {
  top.span.has(angle) and every piece in pieces {
    if piece.span.has(angle) { piece.layer <= top.layer }
  }
}

fn uncovered(pieces: [Piece]) -> List<Run> {
  proved require every i in 0..pieces.size {
    every j in i..pieces.size { pieces[i].span.start <= pieces[j].span.start }
  }

  claim are_apart(result)
  claim every at in 0..full_turn { is_seen(pieces, at, color_at(result, at)) }

  // The heap has each piece that has begun. One that has ended is dropped when it comes to the top.
  var runs = List<Run>(), begun = Heap<Piece>(), angle = 0
  for next in 0..pieces.size + 1 {
    invariant angle
      == if next == 0 {
        0
      } else if next <= pieces.size {
        pieces[next - 1].span.start
      } else {
        full_turn
      }

    until = if next < pieces.size { pieces[next].span.start } else { full_turn }
    while angle < until and begun.peek() is some(top) {
      invariant are_apart(runs) and every run in runs { run.end() <= angle }
      invariant every at in 0..angle { is_seen(pieces, at, color_at(runs, at)) }
      invariant holds_begun(begun.items(), pieces, next, angle)

      end = min(top.span.end, until)
      if end <= angle {
        begun.pop(is_above)
        continue
      }

      prove every at in angle..end { is_top(pieces, top, at) }
      extend(edit runs, angle, end, top.color)
      angle = end
    }

    angle = until
    if next < pieces.size { begun.push(pieces[next], is_above) }
  }

  runs
}

spec fn holds_begun(heap: [Piece], pieces: [Piece], count: Int, angle: Int) -> Bool {
  is_heap(heap, is_above)
    and every piece in heap { pieces.has(piece) and piece.span.start <= angle }
    and every at, piece in pieces {
      if at < count and piece.span.end > angle { heap.has(piece) }
    }
}

fn is_above(a: Piece, b: Piece) -> Bool { a.layer > b.layer }

// Adds a run, or lengthens the last one if the new one continues it.
fn extend(edit runs: List<Run>, start: Int, end: Int, color: Color) {
  proved require 0 <= start < end <= full_turn
  proved require are_apart(runs) and every run in runs { run.end() <= start }

  claim are_apart(runs) and every run in runs { run.end() <= end }
  claim every at in 0..full_turn {
    color_at(runs, at) == if start <= at < end { some(color) } else { color_at(old runs, at) }
  }

  if not runs.is_empty() {
    edit last = runs[runs.size - 1]
    if last.color == color and last.arc.start + last.arc.length == start {
      last.arc.length = end - last.arc.start
      return
    }
  }

  runs.push(Run { arc: Arc { start, length: end - start }, color })
}

import ./arcs { degree }
import ./shapes { Point }

fn shade(number: Int) -> Color { Color { red: color.Light(number), green: 0, blue: 0 } }

fn square(left: F64, bottom: F64) -> Shape {
  shapes.polygon([
    Point { x: left, y: bottom },
    Point { x: left + 20.0, y: bottom },
    Point { x: left + 20.0, y: bottom + 20.0 },
    Point { x: left, y: bottom + 20.0 },
  ])
}

fn run(start: Int, length: Int, number: Int) -> Run {
  Run { arc: Arc { start: start * degree, length: length * degree }, color: shade(number) }
}

test "a later shape hides an earlier one, and shapes that meet leave no gap" {
  var picture = Picture.new()
  picture.add(shapes.circle(Point { x: 0.0, y: 0.0 }, 15.0), shade(1))
  picture.add(square(0.0, 0.0), shade(2))
  picture.add(square(0.0, -20.0), shade(2))
  expect picture.runs(10_000) == [run(0, 180, 2), run(180, 180, 1)]
  expect picture.runs(0) == [run(0, 180, 2), run(180, 180, 1)]
  expect picture.runs(16_000) == [run(0, 180, 2)]
  expect picture.runs(30_000) == []
}

test "a bent sketch hides what came before it, and is hidden by what comes after" {
  // It's a level stroke from 330 to 30 degrees, with a pen that adds 15 to each end.
  fine_degree = degree * bent.fineness
  radius = each(0, 10_000)
  stroke = bent.Stroke {
    from: bent.Point { offset: 60 * fine_degree, radius },
    to: bent.Point { offset: 120 * fine_degree - 1, radius },
  }

  room = Arc { start: 270 * degree, length: 180 * degree }
  pen = bent.Pen { width: 0.0001, reach: 15 * fine_degree }
  var picture = Picture.new()
  picture.add(shapes.circle(Point { x: 0.0, y: 0.0 }, 15.0), shade(1))
  picture.add_bent(Sketch.new(room, pen, [stroke]), shade(2))
  expect picture.runs(radius) == [run(0, 45, 2), run(45, 270, 1), run(315, 45, 2)]
  picture.add(square(0.0, 0.0), shade(3))
  expect picture.runs(radius) == [run(0, 90, 3), run(90, 225, 1), run(315, 45, 2)]
}

type Coordinate = Int where -6 <= it <= 6
type Radius = Int where 1 <= it <= 8
type Shade = Int where 0 <= it <= 2
data Disk { x: Coordinate, y: Coordinate, radius: Radius, shade: Shade }

test "each point has the color of the last shape that covers it" (disks: List<Disk>, ring: Radius) {
  var picture = Picture.new()
  for disk in disks {
    center = Point { x: F64(disk.x), y: F64(disk.y) }
    picture.add(shapes.circle(center, F64(disk.radius) + 0.1), shade(disk.shade))
  }

  runs = picture.runs(1000 * ring)
  for at in 1..runs.size {
    expect runs[at - 1].arc.start + runs[at - 1].arc.length <= runs[at].arc.start
  }

  for angle in 0..360 by 3 {
    radians = F64(angle).to_radians()
    (x, y) = (F64(ring) * radians.sin(), F64(ring) * radians.cos())
    top = disks.last_where(
      disk => (x - F64(disk.x)).hypot(y - F64(disk.y)) < F64(disk.radius) + 0.1
    )
    found = runs.first_where(each => 0 <= angle * degree - each.arc.start < each.arc.length)
    expect found?.color == top.map(disk => shade(disk.shade))
  }
}

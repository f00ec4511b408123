// Draws the disk as a viewer would see it.
import math { tau }
import parallel
import ./bands
import ./color
import ./exposure { Glow, Trail }
import ./motor { Turn }
import ./power { Levels }
import ./rig { Rig }
import ./rings { Ring }

pub type FrameSize = Int where 1 <= it <= 65_535

// The rim is about three times as long as a frame is wide, so each of its pixels gets a bin or
// more.
const bins_per_pixel = 4

// What's beyond the arm's reach is dark gray, so that a disk with its lamps out can still be seen.
const backdrop = Glow { red: 0.012, green: 0.012, blue: 0.014 }

// The frame is this much wider than the disk.
const margin = 1.04

// Each row has a red, green and blue byte for each pixel. The first row is the top.
pub data Image { width: Size, rows: List<List<u8>> }

// Shares the turns among the frames, and lays those out from left to right and then downward.
pub fn draw(
  hardware: Rig,
  lamp_rings: [Ring],
  slots: [List<Levels>],
  turns: [Turn],
  frames: Int,
  size: FrameSize,
) -> Image {
  require 1 <= frames <= turns.size

  columns = (frames - 1).isqrt() + 1
  rim = rim_of(hardware)
  var rows = List<List<u8>>()
  for frame in 0..frames.round_up(columns) {
    pixels = if frame < frames {
      shown = turns[frame * turns.size / frames..(frame + 1) * turns.size / frames]
      trails = exposure.trails(hardware, lamp_rings, slots, shown, bins_per_pixel * size)
      draw_frame(trails, rim, size)
    } else {
      List.filled(size, List.filled(size, to_pixel(backdrop)).flat_map(pixel => pixel))
    }

    if frame % columns == 0 { rows.grow_by(size, []) }
    for y, row in pixels { rows[frame / columns * size + y].extend(row) }
  }

  Image { width: columns * size, rows }
}

// How far the arm reaches, in nanometers. Dead lamps count, so the disk keeps its size when one
// dies.
fn rim_of(hardware: Rig) -> F64 {
  outermost = hardware.lamps.max_by(lamp => lamp.radius) else panic("a rig has a lamp")
  F64(bands.swept(hardware, outermost.radius).outer)
}

fn draw_frame(trails: [Trail], rim: F64, size: FrameSize) -> List<List<u8>> {
  pixel_width = 2.0 * margin * rim / F64(size)
  parallel.filled_by(size, row => {
    y = (F64(size - 1) / 2.0 - F64(row)) * pixel_width
    var bytes = List<u8>()
    for column in 0..size {
      x = (F64(column) - F64(size - 1) / 2.0) * pixel_width
      bytes.extend(to_pixel(glow_at(trails, rim, x, y, pixel_width)))
    }

    bytes
  })
}

// Averages the light over a patch that's a pixel long each way, along the radius and around the
// ring.
fn glow_at(trails: [Trail], rim: F64, x: F64, y: F64, pixel_width: F64) -> Glow {
  radius = (x * x + y * y).sqrt()
  (inner, outer) = (max(radius - pixel_width / 2.0, 0.0), radius + pixel_width / 2.0)
  if inner >= rim { return backdrop }

  angle = x.atan2(y) / tau
  half_spread = min(pixel_width / (tau * radius), 1.0) / 2.0
  var glow = Glow {}
  for trail in trails[trails.partition_point(passed => passed.outer <= inner)..] {
    if trail.inner >= outer { break }
    part = (min(trail.outer, outer) - max(trail.inner, inner)) / (outer - inner)
    glow.add(trail.average(angle - half_spread, angle + half_spread), part)
  }

  if outer > rim { glow.add(backdrop, (outer - rim) / (outer - inner)) }
  glow
}

fn to_pixel(glow: Glow) -> [u8; 3] {
  [color.to_srgb(glow.red), color.to_srgb(glow.green), color.to_srgb(glow.blue)]
}

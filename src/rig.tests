import ./arcs { degree }

const required = "slots 8\nlamp-width 2.5\nspeed 600 1800\nchannel-current 20\ncurrent-limit 99.5\n"

test "every setting" {
  text = required + "bits 4\nturns counterclockwise\nidle-current 0.7\narm -90 5 2.25\narm 0.5 0"
  expect parse(text) == Rig {
    lamps: [
      Lamp { radius: 5000, angle: 270 * degree },
      Lamp { radius: 2250, angle: 270 * degree },
      Lamp { radius: 0, angle: degree / 2 },
    ],
    lamp_width: 2500,
    slots: 8,
    bits: 4,
    direction: :counterclockwise,
    supply: Supply { channel: 20_000, idle: 700, limit: 99_500 },
    speeds: Speeds { slowest: 600, fastest: 1800 },
  }
}

test "the defaults" {
  rig = parse(required + "arm 0 1")
  expect rig.bits == 8 and rig.direction == :clockwise and rig.supply.idle == 0
}

test "a strip that passes through the hub goes on along the opposite arm" {
  expect parse(required + "strip 90 7 -4 4").lamps.map(lamp => (lamp.radius, lamp.angle / degree))
    == [(7000, 90), (3000, 90), (1000, 270), (5000, 270)]
}

fn complaint(text: Str) -> Text {
  _ = parse(text) catch e { return "{e.line else 0}: {e.message}" }
  "accepted"
}

test "a mistake on one line" {
  expect complaint("\nslot 8") == "2: 'slot' isn't a setting of a rig"
  expect complaint("bits 1\nbits 2") == "2: 'bits' was already given"
  expect complaint("arm 0") == "1: expected a radius in mm, but the line ended"
  expect complaint("turns left") == "1: expected clockwise or counterclockwise, but found 'left'"
  expect complaint("speed 9 8")
    == "1: expected the highest speed in rpm, a whole number from 9 to 1000000, but found '8'"
  expect complaint("strip 0 1 50000 3") == "1: the strip reaches beyond 100000 mm"
  expect complaint("strip 0 1 1 65535\narm 0 1") == "2: a table holds at most 65535 lamps"
}

test "a rig that can't work" {
  one_lamp = required + "arm 0 1"
  expect complaint(required) == "0: there are no lamps: add an 'arm' or a 'strip'"
  expect complaint(one_lamp.replace("current-limit", "#"))
    == "0: the setting 'current-limit' is missing"
  expect complaint(one_lamp + "\nidle-current 99.5") == "accepted"
  expect complaint(one_lamp + " 2\nidle-current 50")
    == "7: the lamps draw 100 mA even when dark, which is over the limit"
  expect complaint(one_lamp.replace("600 1800", "7 7"))
    == "3: the range of speeds is too narrow to measure in microseconds"
  expect complaint(one_lamp.replace("slots 8", "slots 16667")) == "accepted"
  expect complaint(one_lamp.replace("slots 8", "slots 16668"))
    == "1: at 1800 rpm, a slot would be under 2 microseconds"
}

test "with nothing missing, any mistake is reported at a line that causes it" (
  ranks: [u8; 7],
  number: u16,
  step: u8,
) {
  // The lines of a good rig are shuffled, and one is given other numbers.
  good = (required + "idle-current 1\narm 0 1 2").lines().map(line => "{line}")
  lines = List.filled_by(good.size, at => at).sorted_by(at => ranks[at]).map(at => good[at])
  changed = each(0..lines.size)
  keyword = lines[changed].cut(' ').0
  values = each("{number}", "{number} {number}", "{number} {Int(number) + step}")

  _ = parse((lines[..changed] + ["{keyword} {values}"] + lines[changed + 1..]).join("\n")) catch e {
    line = e.line else panic("there's no line for: {e.message}")

    // A mistake between two settings may be reported at either.
    pair = [keyword, lines[line - 1].cut(' ').0].sorted()
    expect line == changed + 1
      or pair == ["slots", "speed"]
      or pair == ["current-limit", "idle-current"]
    return
  }
}

fn dead_places(text: Str) -> List<Int> {
  lamps = parse(text).lamps
  List.filled_by(lamps.size, at => at + 1).filter(place => lamps[place - 1].is_dead)
}

test "a 'dead' line may come anywhere, and may name a lamp again" {
  expect dead_places(required + "arm 0 1 2 3") == []
  expect dead_places("dead 4 1\narm 0 1 2\ndead 1 1\nstrip 0 3 1 2\n{required}dead 3") == [1, 3, 4]
  expect dead_places(required + "strip 0 1 1 65535\ndead 65535") == [65_535]
}

test "mistakes in a 'dead' line" {
  expected = "expected a lamp's place, a whole number from 1 to the number of lamps"
  three = required + "arm 0 1 2 3\n"
  expect complaint(three + "dead # 1") == "7: {expected}, but the line ended"
  expect complaint(three + "dead 4\ndead 1") == "7: there's no lamp 4, since the rig has only 3"
  expect complaint(three + "dead 1 3 1\ndead 2\ndead 1") == "8: no lamp is left working"
  expect complaint(required + "dead 1") == "0: there are no lamps: add an 'arm' or a 'strip'"

  word = each("0", "-1", "1.5", "2.0", "1,2", "two", "99999999999999999999")
  expect complaint(three + "dead 1 {word}") == "7: {expected}, but found '{word}'"
}

test "dead lamps count toward what the rig draws when it's dark" {
  expect complaint(required + "arm 0 1 2\ndead 2\nidle-current 50")
    == "8: the lamps draw 100 mA even when dark, which is over the limit"
}

type Place = Int where 1 <= it <= 5
type Places = List<Place> where 1 <= it.size <= 3
type DeadLines = List<Places> where it.size <= 4

test "just the named lamps are dead, or the first line at fault is reported" (lines: DeadLines) {
  count = each(1..6)
  dead = lines.map(places => "dead {places.map(place => "{place}").join(" ")}\n").join("")
  text = "{dead}{required}strip 0 1 1 {count}"
  var named = Set<Int>()
  for at, places in lines {
    for place in places { named.add(place) }
    if places.any(place => place > count) or named.size == count {
      expect complaint(text).starts_with("{at + 1}: ")
      return
    }
  }

  expect dead_places(text) == named.keys().sorted()
}

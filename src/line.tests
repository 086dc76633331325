// A painter that kept nothing would draw the same pictures, so these look at what it keeps.
import ./font { Scale }
import ./ink { Color }
import ./layout { draw_runs }
import ./mask { Mask }
import ./run { Run }

const screen = Target {
  width: 800,
  height: 5,
  stride: 3200,
  format: :rgba,
  stripes: :rgb,
  alpha: :opaque,
}

const column = Cell { left: 3, top: 0, width: 790, height: 4, baseline: 4 }

fn dashes() -> Font {
  dash = Mask { coverage: [50, 150, 250], width: 3, height: 1, left: 0, top: 1 }
  Font.new(Scale { across: 1, down: 1, units: 1 }, dash, 8)
}

fn draw_over(edit memory: Memory, take pixels: List<u8>, target: Target, text: Str) {
  (font, black) = (dashes(), Ink.new(Color { red: 0, green: 0, blue: 0 }))
  memory.draw(edit pixels, target, column, Stretch { spans: [Span { font, text }] }, black)
}

fn paper_of(level: u8) -> List<u8> { List.filled(bytes_needed(screen), level) }

// Draws each text on another paper, and returns how far along the ring the next line would go.
fn room_taken(texts: [Str]) -> Int {
  var memory = Memory.new()
  for at, text in texts { draw_over(edit memory, paper_of(u8(at)), screen, text) }
  strip = Strip { left: 0, right: screen.width, top: home_band, smoothing: :gray }
  font = dashes()
  memory.cache.find_or_make(strip, column, Stretch { spans: [Span { font, text: "next" }] }).from
}

test "lines that are drawn again aren't worked out again, even on another paper" {
  expect room_taken(["a", "b"]) > room_taken(["b"])
  expect room_taken(["a", "b", "a", "b"]) == room_taken(["a", "b"])
}

test "runs that are drawn again aren't worked out again, even in other inks or with a long end" {
  (font, long) = (dashes(), "b".repeat(10_000))
  var memory = Memory.new(), places = List<Int>()
  strip = Strip { left: 0, right: screen.width, top: home_band, smoothing: :gray }
  for turn in 0..3 {
    inks = [0, 9].map(blue => Ink.new(Color { red: u8(turn), green: 0, blue: u8(blue) }))
    runs = [Run { text: "a", font, ink: inks[0] }, Run { text: long, font, ink: inks[1] }]
    var pixels = paper_of(255)
    draw_runs(edit memory, edit pixels, screen, column, runs)

    // This is a new line that takes no room, and shows how far along the ring is.
    stretch = Stretch { spans: [Span { font, text: "", start: turn }] }
    places.push(memory.cache.find_or_make(strip, column, stretch).from)
  }

  expect places[0] > 0 and places == List.filled(3, places[0])
}

test "no line on plain paper is blended pixel by pixel" {
  target = Target { ..screen, stripes: each(:rgb, :bgr, :unknown), alpha: each(:opaque, :straight) }
  var memory = Memory.new()
  for paper in [u8(255), 200, 100, 0] {
    draw_over(edit memory, paper_of(paper), target, "a".repeat(100))
  }

  expect memory.ramps.items.size == 4 and memory.tables == MixTables.new()
}

test "an ink that's often drawn over a picture gets a table" {
  picture = List.filled_by(bytes_needed(screen), at => u8(at % 251))
  var memory = Memory.new()
  for turn in 0..50 {
    draw_over(edit memory, copy picture, screen, "a".repeat(100))
    if turn == 0 { expect memory.tables.latest().is_empty() }
  }

  expect not memory.tables.latest().is_empty()
}

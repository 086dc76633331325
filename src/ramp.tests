import ./ink { Color, Curve }
import ./target { Alpha, Format }

const screen = Target {
  width: 1,
  height: 1,
  stride: 4,
  format: :rgba,
  stripes: :rgb,
  alpha: :opaque,
}

const brown = Color { red: 90, green: 40, blue: 0 }

fn ramp_of(edit ramps: Ramps, ink: Ink, paper: u32, target: Target) -> Ramp {
  ramps.start_line()
  at = ramps.find(ink, paper, target) else panic("a line can afford its first ramp")
  ramps.items[at]
}

test "a ramp is never used for another ink, paper or target, even after it's replaced" {
  inks = [
    Ink.new(brown),
    Ink.new(brown, :gamma(1.5)),
    Ink.new(brown, :gamma(2.0)),
    Ink.new(Color { ..brown, blue: 128 }),
  ]
  var ramps = Ramps.new()
  for paper in [u32(0x80ff_ffff), 0x80ff_fffe, 0x00ff_ffff, 0x80ff_ffff, 0x80ff_ffff] {
    for ink in inks {
      for format in Format.all {
        for alpha in Alpha.all {
          target = Target { ..screen, format, alpha }
          var fresh = Ramps.new()
          expect ramp_of(edit ramps, ink, paper, target) == ramp_of(edit fresh, ink, paper, target)
        }
      }
    }
  }

  expect ramps.items.size == most_ramps
}

test "a line only makes a few ramps, but can use any that were made" {
  ink = Ink.new(brown)
  var ramps = Ramps.new()
  ramps.start_line()
  expect [u32(7), 8, 9, 7].map(paper => ramps.find(ink, paper, screen) else -1) == [0, 1, -1, 0]
}

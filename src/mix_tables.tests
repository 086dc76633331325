import ./ink { Color }

fn shade(level: Int) -> Ink { Ink.new(Color { red: u8(level), green: 90, blue: 255 }) }

test "an ink gets its own table once it has paid, and keeps it while it's in use" {
  var tables = MixTables.new()
  tables.charge(shade(7), tiles_to_pay - 1)
  expect tables.latest().is_empty()
  for other in 100..140 {
    tables.charge(shade(other), 1)
    expect tables.latest().is_empty()
    tables.charge(shade(7), 1)
    expect tables.latest()[255] == 0xff_5a_07
  }

  expect tables.accounts.size == most_inks
}

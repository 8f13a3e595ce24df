import ../support/samples
import ./examples
import ./flow { Flow }
import ./notation
import ./scheme { Scheme, TableId, TruckId }
import ./suggestion_checks { check_unsettled_codes }
import ./unsettled

const central = TableId(3)
const west = TableId(4)
const northeast = TableId(5)

fn allows(change: fn(edit Scheme)) -> Bool {
  check_unsettled_codes(Flow(examples.december()), samples.december_after(change))
}

fn allows_label(id: TableId, bin: Size, label: Str) -> Bool {
  allows(it => it.set_label(id, bin, notation.read_ranges(label)))
}

expect notation.ranges_text(unsettled.codes_in(Flow(examples.december())))
  == "006–009, 690–699, 889–898, 995–999"

test "delivered codes may leave a bin that an undelivered one stays on" {
  expect allows_label(west, 0, "889-898")
  expect allows(it => it.set_wire(northeast, 0, :truck(TruckId(2))))
}

test "a misdirected, looping or unassigned code can't leave a bin, join one or be rewired" {
  expect not allows_label(west, 0, "80000-89898")
  expect not allows_label(northeast, 2, "")
  expect not allows_label(northeast, 1, "070-149, 99999")
  expect not allows(it => it.set_wire(west, 0, :truck(TruckId(2))))
}

test "a code in an overlap can't leave a bin, join one or be rewired, at that table or another" {
  expect allows_label(central, 0, "690-699")
  expect not allows_label(central, 0, "40000-69998")
  expect not allows_label(central, 1, "69001-79999")
  expect not allows_label(TableId(1), 1, "400-689, 700-799")
  expect not allows_label(west, 2, "69000")
  expect not allows(it => it.set_wire(central, 1, :truck(TruckId(5))))
}

import ./codes { Code }

const region = Volume { note: "Region", range: Range { first: 100, last: 199 }, parcels: 50 }
const city = Volume { note: "City", range: Range { first: 110, last: 119 }, parcels: 1000 }

expect parcels_in([region], Range { first: 0, last: 149 }) == 25
expect parcels_in([region], Range { first: 200, last: 999 }) == 0
expect parcels_in([region, city], Range { first: 110, last: 113 }) == 402

test "parcels that don't divide evenly are shared out in whole ones, up to the last code" {
  top = Volume { note: "", range: Range { first: 99_996, last: 99_999 }, parcels: 10 }
  shares = List.filled_by(5, i => parcels_in([top], Range { first: 99_995 + i, last: 99_995 + i }))
  expect shares == [0, 2, 3, 2, 3]
}

test "cutting anywhere loses no parcel" (volume: Volume, cut: Code) {
  below = parcels_in([volume], Range { first: 0, last: cut })
  above = if cut == 99_999 {
    0
  } else {
    parcels_in([volume], Range { first: cut + 1, last: 99_999 })
  }

  expect below >= 0 and above >= 0 and below + above == volume.parcels
}

// A volume, in whole nanolitres.
pub type Nanolitres = Int where it >= 0, "must be 0 or more"

type Millilitres = Decimal(6)

// The same volume in millilitres, exactly, since a fill that's rounded down is too small.
pub fn in_millilitres(volume: Nanolitres) -> Text { Millilitres.units(volume).text() }

expect in_millilitres(1) == "0.000001"
expect in_millilitres(12_345_678) == "12.345678"
expect in_millilitres(Int.max_value()) == "9223372036854.775807"

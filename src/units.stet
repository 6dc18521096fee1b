// A volume, in whole nanolitres.
pub type Nanolitres = Int where it >= 0, "must be 0 or more"

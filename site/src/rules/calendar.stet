// Nights are numbered from 1.
import ./charted
import ./night { Night }

pub const last_night = 8
pub type NightNumber = Int where 1 <= it <= last_night

pub fn night_for(number: NightNumber) -> Night { charted.nights[number - 1] }

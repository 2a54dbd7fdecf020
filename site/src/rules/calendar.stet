// A year of nights, numbered from 1. The charted ones come first, and the rest are composed.
import ./charted
import ./night { Night }
import ./uncharted

pub const last_night = 365
pub type NightNumber = Int where 1 <= it <= last_night

pub fn night_for(number: NightNumber) -> Night {
  charted.nights.get(number - 1) else uncharted.compose(number)
}

pub fn title_of(number: NightNumber) -> Text {
  charted.nights.get(number - 1)?.title else uncharted.title(number)
}

// The night that's open, and the gust of it that's picked out.
import storage
import ../rules/calendar { NightNumber }

// The logbook says when nothing can be saved, and once is enough.
live saved_number = storage.slot<NightNumber>("night", 1, shows_notice: false)

// Each tab can be on its own night, so the saved number is only where a visit begins.
pub var number: NightNumber = @saved_number.value
pub var time: Size = 0

pub live night = calendar.night_for(@number)
pub live beat = @night.beats[@time]

pub fn open(number: NightNumber) {
  (@number, @time) = (number, 0)
  @saved_number.set(number)
}

pub fn pick_gust(time: Int) {
  if not (0 <= time < @night.beats.size) { panic("tonight has no such gust") }
  @time = time
}

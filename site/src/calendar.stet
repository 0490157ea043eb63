// Today's special. The day is the one on the player's own calendar.
import tab
import time
import ./cones/cone { Choice, Cone }

pub var todays_special = special_by_the_clock()

// This takes a deal, so it's read only for the stars of a special that has been won.
pub live todays_par = Cone(@todays_special).par

fn special_by_the_clock() -> Choice {
  :special(time.date(Clock.now() + 1m * Window.utc_offset_minutes()))
}

// One long wait for midnight would run late if the device slept or changed its zone.
task follow_the_calendar {
  run while tab.visible

  loop {
    @todays_special = special_by_the_clock()
    await sleep(1s)
  }
}

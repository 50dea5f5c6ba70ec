// The town's name and the year, which rolls from one era to the next.
import ../rules/era { Era }
import ./session

const roll_ms = 700.0

// The year on show while the calendar is between two eras.
var passing_year: Int? = none
var year = Era.today.year

task roll {
  restart on session.era

  (from, to) = (@year, session.era.year)
  if from != to and not Window.matches_media("(prefers-reduced-motion: reduce)") {
    start = await Window.next_frame()
    loop {
      share = (await Window.next_frame() - start) / roll_ms
      if share >= 1.0 { break }
      @year = from + (F64(to - from) * share * (2.0 - share)).to_int_clamped(-9999, 9999)
      @passing_year = @year
    }
  }

  @year = to
  @passing_year = none
}

// There was no year 0.
fn year_text(number: Int) -> Text {
  if number >= 1000 {
    "{number}"
  } else if number > 0 {
    "AD {number}"
  } else {
    "{max(-number, 1)} BC"
  }
}

expect [1880, 999, 0, -1500].map(year_text) == ["1880", "AD 999", "1 BC", "1500 BC"]

pub view Calendar() {
  <h2 class="calendar">
    if session.is_hard { <span class="hard-mark">"hard"</span>" " }
    "{session.atlas.name} "
    <span class="year">
      if @passing_year is some(number) { {year_text(number)} } else { {session.era.date} }
    </span>
  </h2>
}

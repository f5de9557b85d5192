// Choosing a past date for a building's register.
import locale
import time

const shortcut_count = 5

// `adopted` has the times when a figure was adopted, oldest first. What's usually wanted is the
// register just before one of those, so the latest days get a button each.
pub view DateChoice(date: time.Date?, adopted: [Moment], on.choose: time.Date?) {
  live days = latest_days(adopted)

  <div class="row date-choice">
    <label>
      "As it stood on"
      <input type="date" value={date} on.change={on.choose(value)}/>
    </label>
    if not @days.is_empty() {
      <div class="row">
        <span class="muted">"or before the figures of"</span>
        for day in @days key day {
          eve = day.plus_days(-1) else continue
          <button class="small" aria-pressed={date == eve} on.click={on.choose(eve)}>
            {locale.date(day)}
          </button>
        }
      </div>
    }
  </div>
}

fn latest_days(moments: [Moment]) -> List<time.Date> {
  var days = List<time.Date>()
  for at in moments.reversed() {
    day = locale.local_date(at) else time.date(at)
    if days.size < shortcut_count and not days.has(day) { days.push(day) }
  }

  days.reversed()
}

// Which point in a register's past a screen shows. That's kept in the address, so it can be shared.
// A screen only uses the address to ask for its replies. Whatever it draws goes by their `Vantage`.
import icons { Icon }
import locale
import router
import time
import ../../share/readings { Band }
import ../../src/as_of { AsOf }
import ../../src/entry { DesignId, WallId }
import ../../src/history
import ../../src/vantage { Vantage }

// A screen shows the present, the end of a day, or the register just after one entry.
pub type Point = present | date(date: time.Date) | entry(entry: Int)

// The point that an address asks for. If it has both a date and an entry, the date counts.
pub table Point.new(date: time.Date?, entry: Int?) -> Point {
  some(day) | _            => :date(day)
  none      | some(number) => :entry(number)
  none      | none         => :present
}

// The same, in the form that a query takes.
pub fn asked_for(date: time.Date?, entry: Int?) -> AsOf { Point(date, entry).as_of() }

pub table Point.as_of(self) -> AsOf {
  :present       => :now
  :date(day)     => :before(end_of(day))
  :entry(number) => :after_entry(number)
}

// The point that a reply is of. This undoes `as_of`.
pub table Point.of(answered: AsOf) -> Point {
  :now                 => :present
  :before(end)         => :date(locale.local_date(end - 1ms) else time.date(end - 1ms))
  :after_entry(number) => :entry(number)
}

pub fn Point.is_past(self) -> Bool { self is not :present }

// If the browser doesn't know its zone, times are shown in UTC, so days end by that too.
pub fn end_of(day: time.Date) -> Moment {
  midnight = time.TimeOfDay.from_ms_since_midnight(0)
  if day.plus_days(1) is some(next) and locale.moment_at(next, midnight) is some(moment) {
    return moment
  }

  day.start_of_day() + 24h
}

table Point.title(self) -> Text {
  :present       => "the present"
  :date(day)     => "the end of {locale.date(day, :long)}"
  :entry(number) => "entry {number}"
}

// Gives an address that stays at this point. A wall's can also name the band to open at.
pub table Point.link(self, to: Href, band: Band? = none) -> Href {
  :present       | _ | none       => to
  :date(day)     | _ | none       => "{to}?date={day}"
  :entry(number) | _ | none       => "{to}?entry={number}"
  :present       | _ | some(open) => "{to}?band={open.name}"
  :date(day)     | _ | some(open) => "{to}?band={open.name}&date={day}"
  :entry(number) | _ | some(open) => "{to}?band={open.name}&entry={number}"
}

// The screens of a building that can show the past.
pub type Screen = register | extract | wall(WallId) | design(DesignId)

// Gives the address of another screen, for the same building and point as a reply.
pub fn link(vantage: Vantage, to: Screen) -> Href {
  building: Href = "/buildings/{vantage.viewed.building}"
  Point.of(vantage.point).link(match to {
    :register => building
    :extract => "{building}/extract"
    :wall(id) => "{building}/walls/{id}"
    :design(id) => "{building}/designs/{id}"
  })
}

// Each part of a screen that has a form is keyed by this, so that going Back to the past closes it.
pub fn is_present(vantage: Vantage) -> Bool { vantage.point is :now }

// The address changes as soon as a point is chosen, and the screen only when its replies come.
// Until then, this says so. `shown` is none on a screen that just has links to the past.
pub view NotLoaded(shown: AsOf? = none) {
  live chosen =
    Point(time.Date.parse(router.query("date") else ""), router.query("entry")?.to_int())

  live is_awaited = match shown {
    some(point) => point != @chosen.as_of()
    none => @chosen.is_past() and router.url != router.shown_url()
  }

  if @is_awaited {
    <NotLoadedNotice chosen={@chosen} shown={shown.map(it => Point.of(it))}/>
  }
}

pub view NotLoadedNotice(chosen: Point, shown: Point? = none) {
  <div class="not-loaded alert warning" role="status">
    <span>
      <strong>"The figures for {chosen.title()} haven't loaded yet."</strong>
      if shown is some(point) { " What's shown is still {point.title()}." }
    </span>
  </div>
}

pub view PastBanner(vantage: Vantage, present: Href) {
  live count = vantage.later_count
  live since = if @count == 0 { "no entry" } else { @count.with_noun("entry", "entries") }

  if not is_present(vantage) {
    <div class="past row" role="status">
      <Icon name={icons.history}/>
      <p>
        <ByTense vantage={vantage}>
          view ended() {
            <strong>"As it stood {in_words(vantage)}."</strong>
            " The register has had {@since} since."
          }
          view to_come(day) {
            "{locale.date(day, :long)} hasn't ended, so this is also the register as it stands now."
          }
        </ByTense>
      </p>
      <a class="button small end" href={present}>"Back to the present"</a>
    </div>
  }
}

// The banner's counterpart in a printed heading.
pub view PastSentence(vantage: Vantage) {
  if not is_present(vantage) {
    <ByTense vantage={vantage}>
      view ended() { "As the register stood {in_words(vantage)}. " }
    </ByTense>
  }
}

fn in_words(vantage: Vantage) -> Text {
  point = Point.of(vantage.point)
  match point {
    :present => "now"
    :date(_) => "at {point.title()}"
    // An address can have a number that's past the last entry.
    :entry(number) => "just after entry {min(number, vantage.viewed.version)}"
  }
}

// Even with no entry since, a past point has the names of its time. Only a date that hasn't ended
// is the same as the present.
view ByTense(vantage: Vantage, ended: view(), to_come: view(time.Date) = view(_day) {}) {
  if vantage.later_count == 0 and Point.of(vantage.point) is :date(day) {
    <ByServersClock day={day} ended={ended} to_come={to_come}/>
  } else {
    ended()
  }
}

// The device's clock may be wrong. Until the server has answered, a date counts as ended.
view ByServersClock(day: time.Date, ended: view(), to_come: view(time.Date)) {
  live is_to_come = Server.history.is_to_come(end_of(day))

  if @is_to_come == true { to_come(day) } else { ended() }
}

pub view ClockWarning(vantage: Vantage) {
  if vantage.is_in_doubt {
    <p class="alert">
      "The server's clock has been wrong, so this may not be how the register stood on that date. "
      "Some of the entries that are left out are dated by then. The history has their true order."
    </p>
  }
}

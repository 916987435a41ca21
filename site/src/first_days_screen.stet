// A new hire's home.
import icons { Icon }
import time
import ../../src/calendars { Calendar, Colleague }
import ./calendar_grid { CalendarGrid }
import ./dates
import ./layout { Shell }
import ./person { PersonLabel }

view FirstDaysScreen() at "/first-days" in Shell {
  live calendar = await Server.calendars.mine()
  live start = @calendar.span.first
  live stand_ins = stand_ins_of(@calendar)

  <title>"Your first days"</title>
  <div class="welcome">
    <div class="stack">
      <h1>"Your first ten days"</h1>
      <p class="facts">
        <b>"Day one: {dates.short(@start)}"</b>
        <span>{dates.relative(time.days_between(@calendar.today, @start))}</span>
      </p>
      if not @calendar.note.is_blank() { <p class="keeps-lines">{@calendar.note.trim()}</p> }
    </div>
    if @calendar.buddy is some(buddy) {
      <ColleagueCard colleague={buddy} badge="Your buddy"/>
    } else {
      <p class="card">"We're finding you a buddy, who will appear here once they've said yes."</p>
    }
  </div>
  <CalendarGrid calendar={@calendar}/>
  if not @stand_ins.is_empty() {
    <section id="stand-ins">
      <h2>"Where to find your stand-ins"</h2>
      <div class="card-grid">
        for other in @stand_ins key other.email {
          <ColleagueCard colleague={other} badge="Stand-in"/>
        }
      </div>
    </section>
  }
}

view ColleagueCard(colleague: Colleague, badge: Str) {
  <article class="card stack">
    <div class="row">
      <PersonLabel name={colleague.name} detail={colleague.team}/>
      <span class="badge primary end">{badge}</span>
    </div>
    if not colleague.greeting.is_blank() {
      <p class="greeting keeps-lines">"“{colleague.greeting.trim()}”"</p>
    }
    <div class="whereabouts">
      if not colleague.desk.is_blank() {
        <Icon name={icons.map_pin}/><span>{colleague.desk}</span>
      }
      <Icon name={icons.mail}/><a href="mailto:{colleague.email}">{colleague.email}</a>
    </div>
  </article>
}

fn stand_ins_of(calendar: Calendar) -> List<Colleague> {
  var found = List<Colleague>()
  for day in calendar.days {
    if day.company is :stand_in(other) | :booked(other) and not found.has(other) {
      found.push(other)
    }
  }

  found
}

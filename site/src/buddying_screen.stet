// A buddy's home: the requests to answer, and the new hires that they've accepted.
import ../../src/cover
import ../../src/pool { Standing }
import ../../src/requests { Request }
import ../../src/schedule
import ./cover_list { CoverList }
import ./dates
import ./layout { Shell }
import ./person { PersonLabel }
import ./request_card { RequestCard }

view BuddyingScreen() at "/buddying" in Shell {
  live standing = await Server.schedule.standing()
  live mine = await Server.requests.mine()
  live my_cover = await Server.cover.mine()
  live current = @mine.filter(request => not request.is_over)
  live is_asked_to_stand_in = @my_cover.duties.any(duty => duty.stage is :asked)
  live earlier =
    @mine.filter(request => request.is_over and (request.terms.is_accepted or request.is_kept_on))

  <title>"Buddying"</title>
  <header>
    <hgroup><h1>"Buddying"</h1><p>"The new colleagues who are counting on you."</p></hgroup>
  </header>
  <StandingNotice standing={@standing} is_idle={@current.is_empty() and not @is_asked_to_stand_in}/>
  <Requests
    id="asked"
    title="Waiting for your answer"
    shown={@current.filter(it => not it.terms.is_accepted)}
  />
  <Requests
    id="accepted"
    title="Your new hires"
    shown={@current.filter(it => it.terms.is_accepted)}
  />
  <CoverList mine={@my_cover}/>
  if not @earlier.is_empty() {
    <section id="earlier">
      <h2>"People you've welcomed"</h2>
      <ul class="list">
        for request in @earlier.reversed() key request.terms.hire_id {
          <li><PersonLabel name={request.name} detail={dates.range(request.span)}/></li>
        }
      </ul>
    </section>
  }
}

view StandingNotice(standing: Standing?, is_idle: Bool) {
  match standing {
    none => {
      <div class="empty">
        <p>"A first day is easier with a friendly face. Could that be yours?"</p>
        <a class="button primary" href="/schedule">"Volunteer as a buddy"</a>
      </div>
    }
    some(:waiting) => <p class="alert">
      "Thanks for volunteering. A coordinator has yet to approve you."
    </p>
    some(:paused) => <p class="alert">"You're on a break, so you won't get new requests."</p>
    some(:available) => {
      if is_idle { <p class="empty">"You have no requests right now."</p> }
    }
  }
}

view Requests(title: Str, shown: [Request], ...section) {
  if not shown.is_empty() {
    <section ...>
      <h2>{title}</h2>
      <div class="card-grid">
        for request in shown key request.terms.hire_id { <RequestCard request={request}/> }
      </div>
    </section>
  }
}

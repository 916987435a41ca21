// One new hire, as the buddy who was asked sees them.
import calls
import widgets/dialog
import widgets/toasts
import ../../src/requests { Request }
import ./dates
import ./day_strip { DayOneBadge, DayStrip, shared_days }
import ./person { PersonLabel }

pub view RequestCard(request: Request) {
  <article class="card stack">
    <div class="row">
      <PersonLabel name={request.name} detail={request.job}/>
      <span class="end"><DayOneBadge presence={request.presence}/></span>
    </div>
    <DayStrip presence={request.presence}/>
    <p class="facts muted">
      <span>{dates.range(request.span)}</span>
      <span>"You're in on {shared_days(request.presence)} days"</span>
    </p>
    if not request.note.is_blank() {
      <p class="keeps-lines">"They've been told: “{request.note.trim()}”"</p>
    }
    if request.is_kept_on {
      <p class="alert">"Their days have changed. You're still their buddy, unless you decline."</p>
    }
    if request.busy_with is some(other) {
      <p class="alert warning">"These days overlap {other}'s, so you can't accept."</p>
    }
    <Answers request={request}/>
  </article>
}

view Answers(request: Request) {
  live name = request.name
  live decision = calls.deciding_on(request.terms)

  fn accept() {
    await Server.requests.accept(@decision.seen)
    toasts.show("You're {@name}'s buddy.", kind: :success)
  }

  fn step_down() {
    detail = "A coordinator will have to find someone else."
    if await dialog.confirm(
      "Stop being {@name}'s buddy?",
      detail,
      accept: "Stop",
      is_destructive: true,
    ) {
      await Server.requests.decline(@decision.seen)
    }
  }

  fn decline() {
    if request.is_kept_on {
      await step_down()
    } else {
      await Server.requests.decline(@decision.seen)
    }
  }

  <div class="row">
    if request.email is some(address) { <a href="mailto:{address}">{address}</a> }
    if request.terms.is_accepted {
      <button class="ghost end" aria-label="Step down for {@name}" on.click={await step_down()}>
        "Step down"
      </button>
    } else {
      if request.busy_with is none {
        <button class="primary" aria-label="Accept {@name}" on.click={await accept()}>
          "Accept"
        </button>
      }
      <button aria-label="Decline {@name}" on.click={await decline()}>"Decline"</button>
    }
  </div>
}

// One new hire, as a coordinator sees them.
import calls
import router
import widgets/dialog
import ../../share/span { Span }
import ../../src/board { Progress }
import ../../src/calendars
import ../../src/gaps
import ../../src/hires { NewHire }
import ../../src/picking
import ./calendar_grid { CalendarGrid }
import ./dates
import ./gap_table { GapTable }
import ./layout { Shell }
import ./ranking_table { RankingTable }
import ./status_label { StatusLabel }

view HireScreen(id: Text) at "/hires/{id}" in Shell {
  live hire = await Server.hires.one(id)
  live progress = await Server.board.one(id)
  live candidates = await Server.picking.candidates(id)
  live calendar = await Server.calendars.of_hire(id)
  live coming_gaps = await Server.gaps.list(id)

  <title>{@hire.name}</title>
  <HireHeader hire={@hire} span={@calendar.span}/>
  <PairingCard hire={@progress}/>
  if not @coming_gaps.is_empty() { <GapTable gaps={@coming_gaps}/> }
  if @calendar.days.any(day => day.company is not :undecided) {
    <section><h2>"The calendar that they see"</h2><CalendarGrid calendar={@calendar}/></section>
  }
  if @progress.status is not :finished {
    <RankingTable hire={@progress} candidates={@candidates}/>
  }
}

view HireHeader(hire: NewHire, span: Span) {
  live decision = calls.deciding_on(hire)

  fn remove() {
    detail = "Their account stays until you delete or disable it under People."
    if await dialog.confirm(
      "Remove {hire.name}?",
      detail,
      accept: "Remove them",
      is_destructive: true,
    ) {
      await Server.hires.remove(@decision.seen)
      router.replace("/hires")
    }
  }

  <header>
    <hgroup>
      <h1>{hire.name}</h1>
      <p class="facts">
        if not hire.details.job.is_blank() { <span>{hire.details.job}</span> }
        <span>{dates.range(span)}</span>
        <span>{hire.email}</span>
      </p>
    </hgroup>
    <div class="row">
      <a class="button" href="/hires/{hire.id}/edit">"Edit"</a>
      <button class="ghost" on.click={await remove()}>"Remove"</button>
    </div>
  </header>
}

view PairingCard(hire: Progress) {
  live decision = calls.deciding_on(hire.pairing)

  fn release() {
    if await dialog.confirm(
      "Release {hire.buddy}?",
      "{hire.name} will have no buddy.",
      accept: "Release",
    ) {
      await Server.picking.release(hire.id, @decision.seen)
    }
  }

  <div class="card row" id="pairing">
    <div>
      <b><StatusLabel status={hire.status}/></b>
      <p>{explain(hire)}</p>
    </div>
    if hire.pairing is not :open and hire.status is not :finished {
      <button class="end" on.click={await release()}>"Release {hire.buddy}"</button>
    }
  </div>
}

fn explain(hire: Progress) -> Text {
  match hire.status {
    :needs_buddy => "Ask someone from the ranking below."
    :cannot_accept =>
      "{hire.buddy} has accepted another new hire for overlapping days. Ask someone else."
    :away_on_day_one => "{hire.buddy} has accepted, but won't be there on the first day."
    :asked if hire.pairing is :kept_on(_, _) =>
      "{hire.buddy} has been asked about the new days, and is kept on until they answer."
    :asked => "{hire.buddy} has been asked."
    :ready => "{hire.buddy} has accepted, and will be there on day one."
    :under_way => "{hire.buddy} is their buddy."
    :finished => "Their first ten office days are over."
  }
}

// One new hire, as a coordinator sees them.
import calls
import router
import widgets/dialog
import ../../src/hires { NewHire }
import ./dates
import ./layout { Shell }

view HireScreen(id: Text) at "/hires/{id}" in Shell {
  live hire = await Server.hires.one(id)

  <title>{@hire.name}</title>
  <HireHeader hire={@hire}/>
}

view HireHeader(hire: NewHire) {
  live decision = calls.deciding_on(hire)

  fn remove() {
    detail = "Their account stays until you delete or disable it under People."
    if await dialog.confirm(
      "Remove {hire.name}?",
      detail,
      accept: "Remove them",
      is_destructive: true,
    ) {
      await Server.hires.remove(@decision.seen)
      router.replace("/hires")
    }
  }

  <header>
    <hgroup>
      <h1>{hire.name}</h1>
      <p class="facts">
        if not hire.details.job.is_blank() { <span>{hire.details.job}</span> }
        <span>{dates.range(hire.details.plan.span())}</span>
        <span>{hire.email}</span>
      </p>
    </hgroup>
    <a class="button" href="/hires/{hire.id}/edit">"Edit"</a>
    <button class="ghost" on.click={await remove()}>"Remove"</button>
  </header>
}

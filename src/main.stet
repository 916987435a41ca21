// Starts the server, which embeds the built page. Its settings are HOST, PORT, HOSTS, DATA,
// STET_BEHIND_PROXY, TIME_ZONE, ADMIN_EMAIL, ADMIN_PASSWORD and those in mail_settings.stet.

import cores
import settings
import system
import server/backend
import server/built_page
import server/compression
import server/config
import server/earlier_pages
import server/http
import server/members
import server/private_rows
import server/saved_state
import ./access
import ./office
import ./people
import ./privacy  // so that its claims are proved
import ./routes
import ./state { database }
import ./time_off

// Only the person who is away can read why.
claim never uses private_rows.read_as except [access.own_reason]
claim never uses private_rows.Private.read_for_index

// Even they can only have it listed, and only in a read of the store, as for a query. So no
// change can look at it, even one in time_off.stet.
claim never uses access.own_reason except [time_off.list]
claim never uses time_off.list except [time_off.add_routes]
claim before time_off.list inside saved_state.Database.read { true }

// Nor can code make a reason of its own, to compare with someone's.
claim never uses private_rows.Private.new except [time_off.add]

// A role is only set by an admin who asks for just that, or by someone's first invitation.
claim never uses members.set_role except [people.set_role, people.Invitation.save]

fn main() {
  system.private_file_modes()  // so that this machine's other users can't read what it saves
  host = settings.host("HOST") else "127.0.0.1"
  port = settings.port("PORT") else 8080
  routes.config().validate(host)  // so that a bad setting stops it before it upgrades the data
  var page = built_page.load()
  with saved_state.Store = database.open(state.store_options) {
    // After a deploy, a returning visitor then downloads only what has changed in the scripts.
    earlier_pages.remember(edit page, database.upload_folder().path)
    office.save_time_zone()
    people.add_first_admin()

    // Up to four cores serve requests. They share what's provided above, and each has its own
    // copy of anything that's created inside this call (stet doc SERVICE.cores).
    cores.each(config.core_count(port), _ => {
      http.serve(
        host,
        port,
        routes.config(),
        routes.identify,
        backend.error_response,
        store: database.upkeep(),
        router => {
          routes.add(edit router)

          router.public_page("GET /*", page)
          router.health("/healthz", () => true)
        },
        order: compression.Gzipped(),
      )
    })
  }
}

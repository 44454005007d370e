// Starts the server, which embeds the built page. Its settings are HOST, PORT, HOSTS, DATA, TZ,
// STET_BEHIND_PROXY, ADMIN_EMAIL, ADMIN_PASSWORD and those in mail_settings.stet.

import calls
import cores
import settings
import system
import server/backend
import server/built_page
import server/compression
import server/config
import server/earlier_pages
import server/http
import server/members
import server/password_reset
import server/private_rows
import server/saved_state
import ./access
import ./agreements
import ./people
import ./routes
import ./state { database }
import ./weeks { Version }

// Only these can look inside a saved agreement or week. This doesn't cover a copy of one.
claim never uses private_rows.read_as except [
  access.find,
  state.State.rules,
  state.State.invariants,
]

// No mutation accepts a week that changed after its lead opened it. Its version has to be checked
// against one that the page sent. The server can't make that up, or save a week in another way.
claim before weeks.put_revision(db, employee, monday, changed) {
  if changed.status is :accepted {
    any calls.Seen<Version>.check_unchanged(seen, _, _) returned _ {
      seen.value.is_current(db, employee.id, monday)
    }
  }
}

claim never uses calls.Seen.of

claim never uses private_rows.Private.new except [
  weeks.put_revision,
  agreements.set_up,
  agreements.change_terms,
  agreements.change_schedule,
]

// Each of these claims who may do it, so no other code can lock someone out or let them back in.
claim never uses members.disable except [people.set_disabled]
claim never uses members.enable except [people.set_disabled]
claim never uses members.withdraw_invitation except [people.withdraw]
claim never uses password_reset.invite except [people.Invitation.save]

fn main() {
  system.private_file_modes()  // so that this machine's other users can't read what it saves
  host = settings.host("HOST") else "127.0.0.1"
  port = settings.port("PORT") else 8080
  routes.config().validate(host)  // so that a bad setting stops it before it upgrades the data
  var page = built_page.load()
  with saved_state.Store = database.open(state.store_options) {
    // After a deploy, a returning visitor then downloads only what has changed in the scripts.
    earlier_pages.remember(edit page, database.upload_folder().path)
    people.add_first_admin()

    // Up to four cores serve requests. They share what's provided above, and each has its own
    // copy of anything that's created inside this call (stet doc SERVICE.cores).
    cores.each(config.core_count(port), _ => {
      http.serve(
        host,
        port,
        routes.config(),
        routes.identify,
        backend.error_response,
        store: database.upkeep(),
        router => {
          routes.add(edit router)

          router.public_page("GET /*", page)
          router.health("/healthz", () => true)
        },
        order: compression.Gzipped(),
      )
    })
  }
}

// Starts the server, which embeds the built page. Its settings are HOST, PORT, HOSTS, DATA,
// STET_BEHIND_PROXY, ADMIN_EMAIL, ADMIN_PASSWORD and those in mail_settings.stet.

import cores
import settings
import system
import extra/data_table { Query }
import server/backend
import server/built_page
import server/compression
import server/config
import server/earlier_pages
import server/http
import server/members
import server/private_rows
import server/saved_state
import ../share/joining
import ./access
import ./people
import ./privacy  // so that its claims are proved
import ./routes
import ./searching
import ./state { database }

// Only access.open and the store's rules can look inside a saved application.
claim never uses private_rows.read_as except [access.open, state.State.rules]

// An account is only changed by the function that checks what the caller saw of it.
claim never uses members.set_role except [people.change_account]
claim never uses members.enable except [people.change_account]
claim never uses members.disable except [people.change_account]

// By invitation only, nothing signs a stranger up, or mails them a code to do so.
claim before backend.sign_up_with_code(_, _, _, _, _, _) { joining.anyone_may_join }
claim never uses backend.sign_up

// A table's query is only read by the functions that limit its length.
claim never uses Query.filter_values except [searching.filter_values]
claim never uses Query.orders except [searching.order]
claim never uses Query.search_words except [searching.Search.new]

fn main() {
  system.private_file_modes()  // so that this machine's other users can't read what it saves
  host = settings.host("HOST") else "127.0.0.1"
  port = settings.port("PORT") else 8080
  routes.config().validate(host)  // so that a bad setting stops it before it upgrades the data
  var page = built_page.load()
  with saved_state.Store = database.open(state.store_options) {
    // After a deploy, a returning visitor then downloads only what has changed in the scripts.
    earlier_pages.remember(edit page, database.upload_folder().path)
    people.add_first_admin()

    // Up to four cores serve requests. They share what's provided above, and each has its own
    // copy of anything that's created inside this call (stet doc SERVICE.cores).
    cores.each(config.core_count(port), _ => {
      http.serve(
        host,
        port,
        routes.config(),
        routes.identify,
        backend.error_response,
        store: database.upkeep(),
        router => {
          routes.add(edit router)

          router.public_page("GET /*", page)
          router.health("/healthz", () => true)
        },
        order: compression.Gzipped(),
      )
    })
  }
}

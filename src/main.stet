// Starts the server, which embeds the built page. Its settings are HOST, PORT, HOSTS, DATA,
// STET_BEHIND_PROXY, ADMIN_EMAIL, ADMIN_PASSWORD and those in mail_settings.stet.

import cores
import settings
import system
import server/backend
import server/built_page
import server/compression
import server/config
import server/earlier_pages
import server/http
import server/members
import server/saved_state
import ./grundy
import ./matches
import ./people
import ./proofs/privacy
import ./questions
import ./rounds
import ./routes
import ./state { database }

// No route can work out any analysis without asking whether its caller may see that.
claim never uses grundy.Values.new except [state.State.values_for]

// Only these three routes change a match, and each claims what it does. So no other can save a move
// without asking which board it was sent from, which `State.rules` has no way to see.
claim never uses state.State.put_match except [matches.move, matches.resign, matches.call_off]

// Only these three routes drop a question's answers. The page has to warn a leader before the last
// two do, and so it would for any other.
claim never uses state.State.take_question_down except [
  questions.take_down,
  questions.ask,
  rounds.start,
]

// These two also withdraw the person's invitations and challenges, so no route may go around them.
claim never uses members.set_role except [people.give_role]
claim never uses members.disable except [people.disable]

fn main() {
  system.private_file_modes()  // so that this machine's other users can't read what it saves
  host = settings.host("HOST") else "127.0.0.1"
  port = settings.port("PORT") else 8080
  routes.config().validate(host)  // so that a bad setting stops it before it upgrades the data
  var page = built_page.load()
  with saved_state.Store = database.open(state.store_options) {
    // After a deploy, a returning visitor then downloads only what has changed in the scripts.
    earlier_pages.remember(edit page, database.upload_folder().path)
    people.add_first_admin()

    // Up to four cores serve requests. They share what's provided above, and each has its own
    // copy of anything that's created inside this call (stet doc SERVICE.cores).
    cores.each(config.core_count(port), _ => {
      http.serve(
        host,
        port,
        routes.config(),
        routes.identify,
        backend.error_response,
        store: database.upkeep(),
        router => {
          routes.add(edit router)

          router.public_page("GET /*", page)
          router.health("/healthz", () => true)
        },
        order: compression.Gzipped(),
      )
    })
  }
}

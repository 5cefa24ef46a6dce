// A glossary service for a book's translators. routes/ has the HTTP API, and state.stet has the
// stored data and the rules on every change. agreement.stet and privacy.stet are imported so that
// they're proved. NOTES.md lists what must always hold.

import cores
import error
import settings
import system
import server/config
import server/http
import server/saved_state
import ./agreement
import ./joining { JoinPolicy }
import ./privacy
import ./quotas { Quotas }
import ./routes/account_routes
import ./routes/chapter_routes
import ./routes/draft_routes
import ./routes/project_routes
import ./routes/rendering_routes
import ./routes/requests
import ./state { database }

fn add_routes(edit router: http.Router<Text>) {
  account_routes.add_routes(edit router)
  project_routes.add_routes(edit router)
  draft_routes.add_routes(edit router)
  rendering_routes.add_routes(edit router)
  chapter_routes.add_routes(edit router)
  router.health("/healthz", () => true)
}

// Some routes have their own refusal for a body that's too large. The library sends that failure
// only here, and not to a group's `with_errors`.
fn error_reply(request: http.Request, failure: error.Error) -> http.Response {
  if http.refusal_of(failure) is not some(:too_large) { return http.coded_errors(request, failure) }

  own = rendering_routes.too_large_refusal(request) else chapter_routes.too_large_refusal(request)
  http.coded_errors(request, own else failure)
}

pub fn main() { serve(Quotas {}) }

// HOSTS lists the names that the server answers to, and DATA is the folder for its data.
pub fn serve(quotas: Quotas) {
  system.private_file_modes()  // so that this machine's other users can't read what it saves
  host = settings.host("HOST") else "127.0.0.1"
  port = settings.port("PORT") else 8080

  http_config = http.Config { max_body: requests.max_body_bytes, calls_per_tenant: 64 }

  // Check the settings first, since opening the data may upgrade it, and that can't be undone.
  http_config.validate(host)
  join_policy = JoinPolicy.from_settings()
  with saved_state.Store = database.open(),
      settings.Given = settings.give(quotas),
      settings.Given = settings.give(join_policy) {
    // Up to four cores serve requests. They share what's provided above, and each has its own
    // copy of anything that's created inside this call.
    cores.each(config.core_count(port), _ => {
      http.serve(
        host,
        port,
        http_config,
        account_routes.sign_in,
        error_reply,
        add_routes,
        store: database.upkeep(),
      )
    })
  }
}

// Replies with the number that it was sent, in each of the ways that a server can read one.
import json { Json }
import settings
import server/auth
import server/http { Anyone }
import server/verbs { Verbs }
import local/doubledouble { DoubleDouble }

data InBody is Json { x: DoubleDouble }
data InQuery is http.Query { x: DoubleDouble }
data InForm is http.Form { x: DoubleDouble }
data InHeader is http.Header { x: DoubleDouble }

fn echo(x: DoubleDouble) -> http.Response { http.text(200, x.to_fixed(30)) }

fn add_routes(edit router: http.Router<()>) {
  router.read("POST /body", (_: Anyone, sent: InBody) => echo(sent.x))
  router.read("GET /query", (_: Anyone, sent: InQuery) => echo(sent.x))
  router.read("POST /form", (_: Anyone, sent: InForm) => echo(sent.x))
  router.read("GET /header", (_: Anyone, sent: InHeader) => echo(sent.x))
  router.read("GET /path/:x", (_: Anyone, x: DoubleDouble) => echo(x))
  router.with(http.Options { accepts_quoted_numbers: true }, group => {
    group.read("POST /quoted", (_: Anyone, sent: InBody) => echo(sent.x))
  })
}

fn main() {
  host = settings.host("HOST") else "127.0.0.1"
  port = settings.port("PORT") else 8080
  http.serve(host, port, http.Config {}, auth.no_sign_in, http.json_errors, add_routes)
}

// The library ignores a body or a query parameter that its handler doesn't read. But whoever sends
// an amount to approve an overrun doesn't mean all of it, so a route refuses what it doesn't take.
import error
import json { Json }
import url
import server/http

data NoFields is Json {}

// Each write that has no fields takes this. Only an empty body or an empty object fits it.
pub data NoBody {}

pub NoBody is http.Input {
  source = :body

  fn read(request: http.Request, _name: Str) -> NoBody {
    sent = request.any_sent()
    if not sent.body().is_empty() { _ = sent.read<NoFields>() }
    NoBody {}
  }
}

const paging: List<Text> = ["after", "limit"]

// The fields of each handler's `Paging`, and of any other record that it reads from the query.
table parameters_of(writes: Bool, pattern: Str) -> List<Text> {
  false | "/costs"                                => paging + ["shoot_id", "job_id", "advance_id", "status"]
  false | "/accounts" or "/clients" or "/jobs" or "/shoots" => paging
  false | "/jobs/:id/estimates" or "/jobs/:id/overruns" => paging
  false | "/jobs/:id/moves" or "/jobs/:id/backup" => paging
  false | "/shoots/:id/advances" or "/advances/:id/cash" => paging
  _     | _                                       => []
}

// The usual order of refusals, with one more before the route runs. /healthz doesn't come here.
pub data KnownParameters {}

pub KnownParameters is http.Order<Text> {
  fn answer(self, edit arrived: http.Arrived<Text>, steps: http.OrderSteps<Text>) -> http.Response {
    arrived.require_path()
    route = arrived.require_route()
    arrived.require_caller()

    known = parameters_of(route.writes, arrived.pattern(route))
    (_, query) = arrived.request().target().cut('?')
    for sent in url.parse_query(query else "") {
      if not known.has(sent.name) {
        refusal = error.bad_request("isn't a known parameter", code: "unknown_name")
        fail error.with_field(refusal, sent.name)
      }
    }

    arrived.run(steps, route)
  }
}

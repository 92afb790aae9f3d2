// A session's writes take turns under a lock in the database, and each holds a connection while it
// waits there. So all but a few wait here instead, or one show could hold every connection.
import server/http { Arrived, OrderSteps, Response }
import server/slots
import ./access
import ./refusals

pub data BySession {}

pub BySession is http.Order<Text> {
  fn answer(self, edit arrived: Arrived<Text>, steps: OrderSteps<Text>) -> Response {
    arrived.require_path()
    route = arrived.require_route()
    session = session_written(arrived, route) else return arrived.run(steps, route)

    // The body comes first, so that no cue waits for a slow upload.
    arrived.require_caller()
    arrived.read_body(steps, access.max_body)

    // One write works while the next gets ready. The wait ends before the request's 30 s do.
    slots.run_when_free(session, () => 2, 25s, () => arrived.run(steps, route))
      else fail refusals.to_error(:busy)
  }
}

fn session_written(arrived: Arrived<Text>, route: http.Match) -> Text? {
  if not route.writes { return none }
  (_, session) = try arrived.values(route).first_where(((name, _)) => name == "session")
  Text(session)
}

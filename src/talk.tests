import cli
import server/scenarios
import ./control_room { ControlRoom }
import ./options { Options }
import ./station { Site, small_station }

// Serves with the default options, but leaves the Site to the test, which can count its calls.
fn serve() -> u8 {
  given = cli.read<Options>("station") catch e { return cli.report(e) }
  settings = given.session_settings()
  has_listened = listener.serve(
    given.listen.host,
    given.listen.port,
    listener_options(settings),
    _ => {},
    connection => handle_connection(edit connection, settings),
    (_, reason) => log_end(reason),
  )
  if has_listened { 0 } else { 1 }
}

// Each wait ends in a step, which advances the battery. Here nothing else does.
fn waits_ended() -> Int { Site.advance.calls.size }

test "a quiet connection waits once, for the whole of t3"
    with scenarios, Site = small_station(100) {
  scenarios.run(serve, settings: ["--listen", "127.0.0.1:8090"], () => {
    var room = ControlRoom.start("a")
    expect room.backlog == ["initialized"] and room.acknowledge().is_empty()
    before = waits_ended()
    expect room.listen(19.8s).is_empty() and waits_ended() == before
    expect room.listen(200ms) == [:control(:test)] and waits_ended() == before + 1
  })
}

// Starts today's server on a database that an earlier build has filled.
import sql
import server/db
import server/scenarios
import server/test_db
import ./database { Build }
import ./helpers { admin }
import ./main

pub fn builds_before(later: Build) -> List<Build> {
  Build.all.filter(build => Int(build) < Int(later))
}

fn steps_of(build: Build) -> List<db.Step> {
  database.history.filter(((by, _)) => Int(by) <= Int(build)).flat_map(((_, steps)) => steps)
}

// `inserts` has what that build had saved.
pub fn upgrade(build: Build, inserts: [Sql], scene: fn()) {
  test_db.run(main.main, steps_of(build), autostart: false, inserts: inserts, () => {
    // So many migrations take longer than the 10 s of simulated time that `autostart` waits.
    scenarios.start([])
    expect scenarios.becomes_true(2m, () => admin().get("/healthz").end is :status(200))
    scene()
  })
}

// A voyage on which the charterer bears everything. The first agent has two of its calls, and the
// second has one.
pub const old_calls: Sql = """
  insert into agent (name) values ('Maas'), ('Elbe');
  insert into vessel (name) values ('Thalia');
  insert into charterer (name) values ('Northern Grain');
  insert into voyage (vessel_id, charterer_id, reference, charterer_percent)
    values (1, 1, '1', '\{"unless_listed":100}');
  insert into port_call (voyage_id, agent_id, port, arrives_on, currency, estimate_rate)
    select 1, agent_id, 'Rotterdam', '2027-03-05', 'EUR', 0.8 from unnest(array[1, 1, 2]) agent_id
  """

// The first call's final account, at 0.8. It has no charges yet.
pub const old_bill: Sql = """
  insert into bill (port_call_id, agent_id, kind, reference, issued_on, rate, entered_by)
    values (1, 1, 'final', 'F1', '2027-03-20', 0.8, 1)
  """

// The server, started on the data that each of three earlier releases saved.
import calls { Seen }
import test_tabs
import time
import server/scenarios { anonymous, kill, start }
import ./account { signed_in }
import ./closing
import ./fixtures { Relay }
import ./main { play_on, run_server }
import ./queries { times_of }
import ./races
import ./review
import ./rows { Mark }
import ./waves
import ./history
import ./splits

with scenarios

const before_missing_send_offs = embed "../test/earlier_release/"
const before_waves = embed "../test/release_before_waves/"
const before_histories = embed "../test/release_before_histories/"

fn play_from(saved: [(Str, [u8])], scene: fn()) {
  paths = saved.map(((name, _)) => "data/{name}")
  files = List.filled_by(saved.size, index => (paths[index][..], saved[index].1))
  play_on(run_server, scene, files: files)
}

fn saved_relay(name: Str) -> Relay {
  director = signed_in("admin")
  id = director.send(Server.races.list()).first_where(it => it.details.name == name)?.id
    else panic("that race was saved")
  points = director.send(Server.races.get(id)).points
  Relay { director, id, mill: points[0].id, ford: points[1].id, harbor: points[2].id }
}

// These races were run on 2 January, and not on the day that scenes begin.
fn at(time_of_day: Str) -> Moment {
  time.parse("2027-01-02T{time_of_day}Z") else panic("that isn't a time")
}

fn mark(time_of_day: Str) -> Mark? { :time(at(time_of_day)) }

// ## The release before a send-off could be missing
//
// Commit 9e56049 wrote three copies of the race in `fixtures.run_duel`. "Final" was made final, and
// "Open" wasn't. In "Queried":
//
// - The Otters' time at Mill was queried and corrected, and their query about Ford is open.
// - Mill's send-off was let stand empty, and then recorded.
// - The Hares' time at Harbor was taken away, and then put back.

test "a race that was final keeps its results, until it's reopened" {
  play_from(before_missing_send_offs, () => {
    relay = saved_relay("Final")
    kill()
    start([])
    expect relay.results() == ["1 Otters 2:40:00 +0:00", "2 Hares 2:45:00 +0:00"]
    expect anonymous().get("/results/{relay.id}").body.lines()[1]
      == "1,1,Otters,2:40:00,0:00:00,,1:12:30,,0:37:30,,0:50:00"

    relay.director.send(Server.closing.reopen(relay.id))
    expect relay.results() == ["1 Hares 2:45:00 +0:00", "Otters incomplete"]
    relay.director.send(relay.finalizing())
    expect relay.results() == ["1 Hares 2:45:00 +0:00", "Otters incomplete"]
  })
}

test "the review of a race that keeps its results still lists the send-off that's missing" {
  play_from(before_missing_send_offs, () => {
    relay = saved_relay("Final")
    expect relay.results() == ["1 Otters 2:40:00 +0:00", "2 Hares 2:45:00 +0:00"]
    expect relay.problems() == ["Send-off at Mill: no_send_off"]
  })
}

test "a race that was open now lacks its send-off" {
  play_from(before_missing_send_offs, () => {
    relay = saved_relay("Open")
    expect relay.results() == ["1 Hares 2:45:00 +0:00", "Otters incomplete"]
    expect relay.problems() == ["Send-off at Mill: no_send_off"]
  })
}

test "queries and the log read as they did, and the times that were put back are listed" {
  play_from(before_missing_send_offs, () => {
    relay = saved_relay("Queried")
    expect relay.results() == ["1 Hares 2:45:00 +0:00", "2 Otters 2:52:00 +12:00"]
    expect relay.problems() == ["Send-off at Mill: put_back", "Hares at Harbor: put_back"]
    expect relay.director.send(Server.review.log(relay.id))[..2]
        .map(it => (it.was, it.mark, it.correction))
      == [(none, mark("08:45:00"), none), (mark("08:45:00"), none, some("Wrong team"))]

    asked = relay.director.send(Server.queries.list(relay.id))
    expect asked.map(it => (times_of(it).time_then, times_of(it).suggested, it.answer?.verdict))
      == [
        (mark("07:50:00"), mark("07:49:00"), none),
        (none, none, some(:stands)),
        (mark("07:12:30"), mark("07:02:00"), some(:corrected(mark("07:12:00")))),
      ]
    expect asked[2].message == "Misread" and asked[2].answer?.reply == "A little"
    relay.director.send(
      Server.queries.answer(asked[0].id, Seen.of(times_of(asked[0]).time_now), :stands, "No")
    )
  })
}

// ## The release before waves
//
// Commit 59c6a98 wrote two copies of a race, "Final" and "Open", whose start was moved to 06:00. In
// "Open", a query about Mill's send-off was let stand, and one about Ford is open.

test "a race from before waves has just its first, and the very same results and spreadsheet" {
  play_from(before_waves, () => {
    relay = saved_relay(each("Final", "Open"))
    expect relay.waves().map(it => it.details.name) == ["Main"]
    expect relay.results()
      == ["1 Hares 2:45:00 +0:00", "2 Otters 2:52:30 +12:30", "Owls incomplete"]
    expect anonymous().get("/results/{relay.id}").body
      == "\u{feff}Place,Bib,Team,True time,Hidden deficit,Leg 1 runner,Leg 1 to Mill,"
        + "Leg 2 runner,Leg 2 to Ford,Leg 3 runner,Leg 3 to Harbor\r\n"
        + "1,2,Hares,2:45:00,0:00:00,,0:55:00,,1:00:00,,0:50:00\r\n"
        + "2,1,Otters,2:52:30,0:12:30,,1:12:30,,0:50:00,,0:50:00\r\n"
        + "Incomplete,3,Owls,,,,0:45:00,,,,\r\n"
    expect relay.director.send(Server.review.log(relay.id)).any(it => it.title == "Race start")
  })
}

test "its queries read as they did, and it can be given waves" {
  play_from(before_waves, () => {
    relay = saved_relay("Open")
    asked = relay.director.send(Server.queries.list(relay.id))
    expect asked.map(
      it => (it.title, times_of(it).time_then, times_of(it).suggested, it.answer?.verdict)
    )
      == [
        ("Otters at Ford", mark("07:50:00"), mark("07:49:00"), none),
        ("Send-off at Mill", mark("07:00:00"), some(:nobody_sent_off), some(:stands)),
      ]
    expect relay.director.send(Server.closing.readiness(relay.id)).open_queries == 1

    fast = rows.WaveDetails { name: "Fast", starts: at("06:30:00") }
    _ = relay.director.send(
      relay.moving_teams("1", relay.director.send(Server.waves.add(relay.id, fast)))
    )
    kill()
    start([])
    expect relay.results()[..2] == ["1 Otters 2:22:30 +12:30", "2 Hares 2:45:00 +0:00"]
  })
}

// ## The release before histories
//
// Commit 6507c7f wrote two copies of a race, "Final" and "Open". The Otters' time at Mill was
// mended, and their time at Ford was let stand empty and then tapped.

test "a time that was mended before histories has its two lines, and the very same spreadsheet"
    with test_tabs {
  play_from(before_histories, () => {
    (name, tapped, mended) =
      each(("Final", "12:50:35", "12:50:37"), ("Open", "12:50:37", "12:50:39"))
    relay = saved_relay(name)
    otters = relay.team_id("Otters")
    expect history.read_history(relay, otters, "Otters at Mill") == [
      "Sat 7:10:00 AM | Recorded by a marshal | Entered Jan 9, 2027, {tapped} PM",
      "Sat 7:09:30 AM | Mended by a marshal | Entered Jan 9, 2027, {mended} PM",
    ]
    expect anonymous()
      .send(Server.splits.get(relay.id, otters)).splits[1].arrival_history
      .is_empty()
    expect anonymous().get("/results/{relay.id}").body
      == "\u{feff}Place,Bib,Team,True time,Hidden deficit,Leg 1 runner,Leg 1 to Mill,"
        + "Leg 2 runner,Leg 2 to Ford,Leg 3 runner,Leg 3 to Harbor\r\n"
        + "1,1,Otters,3:10:00,0:00:00,,1:09:30,,1:05:30,,0:55:00\r\n"
  })
}

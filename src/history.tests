import calls { Seen }
import test_tabs { BrowserTab, becomes_true, css, open_tab }
import server/scenarios { TestClient, anonymous }
import ./fixtures { Relay, arrival, at, mark, new_relay, run_duel, send_off, set_clock }
import ./main { play }
import ./queries { times_of }
import ./rows { Name, Reason }
import ./rulings { let_stand }
import ./people { invited }
import ./review
import ./splits { Split }
import ./times
import ./course

with scenarios

fn legs_of(relay: Relay, team_id: Str) -> List<Split> {
  anonymous().send(Server.splits.get(relay.id, team_id)).splits
}

fn acts(lines: [HistoryLine]) -> List<Act> { lines.map(it => it.act) }

test "an arrival's history is its own team's, and a send-off's is on the leg that it began" {
  play(() => {
    (relay, teams) = fixtures.run_relay()
    relay.director.send(
      relay.correcting(arrival(relay.ford, teams.otters), at("07:50:00"), at("07:49:00"))
    )
    relay.director.send(relay.confirming(send_off(relay.mill), at("07:00:00")))

    (otters, hares) = (legs_of(relay, teams.otters), legs_of(relay, teams.hares))
    expect otters.map(it => acts(it.arrival_history)) == [[], [:recorded, :corrected], []]
    expect hares.all(it => it.arrival_history.is_empty())
    for legs in [otters, hares] {
      expect legs.map(it => acts(it.send_off_history)) == [[], [:recorded, :confirmed], []]
    }
  })
}

test "a send-off that was taken away keeps its history at a point with no cutoff" {
  play(() => {
    relay = new_relay(ford_cutoff: none)
    (otters, slot) = (relay.enter(1, "Otters"), send_off(relay.ford))
    relay.director.send(relay.correcting(slot, none, at("08:00:00")))
    relay.director.send(relay.correcting(slot, at("08:00:00"), none))
    last_leg = copy legs_of(relay, otters)[2]
    expect last_leg.send_off is none
    expect acts(last_leg.send_off_history) == [:corrected, :taken_by_director]
  })
}

test "a tap that's sent again adds no line, and one that's discarded is taken away" {
  play(() => {
    duel = run_duel()
    (relay, slot) = (copy duel.relay, send_off(duel.relay.mill))
    for _ in 0..2 {
      duel.mo.send(Server.times.record(relay.id, slot, at("07:00:00")))
    }

    expect legs_of(relay, duel.otters)[1].send_off_history.is_empty()
    duel.mo.send(Server.times.take_back(relay.id, slot, at("07:00:00")))
    expect acts(legs_of(relay, duel.otters)[1].send_off_history) == [:recorded, :taken_by_marshal]
  })
}

test "lines stay in the order that they were entered when the server's clock is put back" {
  play(() => {
    duel = run_duel()
    (relay, slot) = (copy duel.relay, arrival(duel.relay.mill, duel.otters))
    scenarios.move_clock(-10m)
    duel.mo.send(relay.amending(slot, at("07:12:30"), at("07:02:30")))
    expect legs_of(relay, duel.otters)[0].arrival_history.map(it => it.mark)
      == [some(mark("07:12:30")), some(mark("07:02:30"))]
  })
}

// ## Queries

test "a time that was let stand empty and then tapped offers no history" {
  play(() => {
    duel = run_duel()
    (relay, slot) = (copy duel.relay, send_off(duel.relay.mill))
    let_stand(duel, slot)
    duel.mo.send(Server.times.record(relay.id, slot, at("07:00:00")))
    expect legs_of(relay, duel.otters)[1].send_off_history.is_empty()
  })
}

test "a time that's let stand has just the lines of one that's confirmed, however often" {
  play(() => {
    duel = run_duel()
    (relay, slot) = (copy duel.relay, arrival(duel.relay.mill, duel.otters))
    if each(true, false) {
      let_stand(duel, slot)
    } else {
      relay.director.send(relay.confirming(slot, at("07:12:30")))
    }

    lines = copy legs_of(relay, duel.otters)[0].arrival_history
    expect lines.map(it => (it.act, it.reason)) == [(:recorded, none), (:confirmed, none)]
    scenarios.wait(1m)
    let_stand(duel, slot)
    expect legs_of(relay, duel.otters)[0].arrival_history == lines
  })
}

test "a correction that answers a query doesn't quote the query or the reply" {
  play(() => {
    (relay, teams, _, id) = queries.queried_relay()
    seen = Seen.of(some(mark("07:12:30")))
    relay.director.send(Server.queries.answer(id, seen, :corrected(mark("07:02:30")), "Agreed"))
    expect legs_of(relay, teams.otters)[0].arrival_history.map(it => it.reason)
      == [none, some("After a captain's query")]
  })
}

// ## Any steps at all

type Step = fill | say_nobody | clear | correct | take_away | confirm | stand

// The model follows NOTES.md's rules on histories. It writes a line as each step is accepted, and
// reads no entry.
test "whatever is done to a send-off, its history has a line for each step that's public" (
  steps: [Step; 10],
) {
  set_time_limit(2m)
  play(() => {
    duel = run_duel()
    (relay, slot) = (copy duel.relay, send_off(duel.relay.mill))
    var expected = List<HistoryLine>(), on_record: Mark? = none, is_confirmed = false
    for index, step in steps {
      scenarios.wait(Clock.now().round_up(1m) + 100ms - Clock.now())
      to: Mark? = match step {
        :fill | :correct => mark("07:0{index}:00")
        :say_nobody => :nobody_sent_off
        :clear | :take_away => none
        :confirm | :stand => on_record
      }

      (seen, why) = (Seen.of(on_record), "Reason {index}")
      reply = match step {
        :fill | :say_nobody | :clear =>
          duel.mo.post_call(Server.times.amend(relay.id, slot, seen, to))
        :correct | :take_away =>
          relay.director.post_call(Server.times.correct(relay.id, slot, seen, to, why))
        :confirm => relay.director.post_call(Server.times.confirm(relay.id, slot, seen))
        :stand => let_stand(duel, slot)
      }

      act: Act = match step {
        :fill | :say_nobody => if on_record is none { :recorded } else { :mended }
        :clear => :taken_by_marshal
        :correct => :corrected
        :take_away => :taken_by_director
        :confirm | :stand => :confirmed
      }

      is_private = act is :confirmed and (on_record is none or is_confirmed)
      if reply.status() == 200 and not is_private {
        reason = if step is :correct | :take_away { some(why) } else { none }
        expected.push(HistoryLine { entered: Clock.now().round_down(1m), mark: to, act, reason })
        on_record = to
        is_confirmed = act is :confirmed
      }

      leg = copy legs_of(relay, duel.hares)[1]
      expect leg.send_off_history == if expected.size > 1 { copy expected } else { [] }
      expect leg.send_off?.mark == on_record
    }
  })
}

// ## Through the page

// Each line of the history that's open, with its parts between bars.
fn open_lines(tab: BrowserTab) -> List<Text> {
  List.filled_by(tab.count(css(".history li")), index => {
    tab.texts(css(".history li:nth-child({index + 1}) > div > *")).join(" | ")
  })
}

// What a visitor reads on a team's screen, under "History of" this time.
pub fn read_history(relay: Relay, team_id: Str, title: Str) -> List<Text> {
  tab = open_tab(relay.page("/team/{team_id}"))
  tab.click("History of {title}")
  lines = open_lines(tab)
  tab.click("Close")
  expect open_lines(tab).is_empty()
  tab.close()
  lines
}

fn offers_none(relay: Relay, team_id: Str) -> Bool {
  tab = open_tab(relay.page("/team/{team_id}"))
  tab.count(css(".arrived")) == 3 and tab.count(css("main button")) == 0
}

// Two teams are out, and the clock is at 07:10:00. Only Mill has a cutoff, at 07:30. Millicent
// marshals Mill, and Fordyce marshals Ford and is also a director.
data Morning { relay: Relay, otters: Text, hares: Text, mill: TestClient, ford: TestClient }

fn morning() -> Morning {
  relay = new_relay(mill_cutoff: "07:30:00", ford_cutoff: none)
  ((mill, _), (ford, ford_id)) =
    (relay.marshal("millicent", relay.mill), invited("fordyce", :director))
  relay.director.send(Server.course.set_marshal(relay.id, relay.ford, ford_id, true))
  (otters, hares) = (relay.enter(1, "Otters"), relay.enter(2, "Hares"))
  set_clock("07:10:00")
  Morning { relay, otters, hares, mill, ford }
}

test "a time that's tapped once has no history, and gains a line as it's mended, corrected and confirmed"
    with test_tabs {
  play(() => {
    Morning { relay, otters, hares, mill, ford } = morning()
    slot = arrival(relay.mill, otters)
    mill.send(Server.times.record(relay.id, slot, at("07:10:00")))
    expect offers_none(relay, otters)
    expect mill.send(relay.amending(slot, at("07:10:00"), at("06:00:00"))) fails e
      and e.message == "That's before the race's start."
    expect offers_none(relay, otters)

    set_clock("07:12:00")
    mill.send(relay.amending(slot, at("07:10:00"), at("07:09:30")))
    expect read_history(relay, otters, "Otters at Mill") == [
      "Mon 7:10:00 AM | Recorded by a marshal | Entered Mar 1, 2027, 7:10:00 AM",
      "Mon 7:09:30 AM | Mended by a marshal | Entered Mar 1, 2027, 7:12:00 AM",
    ]
    expect offers_none(relay, hares)

    set_clock("07:14:00")
    ford.send(
      Server.times.correct(
        relay.id,
        slot,
        Seen.of(some(mark("07:09:30"))),
        mark("07:08:00"),
        "Photo",
      )
    )
    set_clock("07:16:00")
    ford.send(relay.confirming(slot, at("07:08:00")))
    visitor = open_tab(relay.page("/team/{otters}"))
    expect visitor.texts(css(".own-time"))[0] == "1:08:00"
    visitor.click("History of Otters at Mill")
    expect open_lines(visitor)[2..] == [
      "Mon 7:08:00 AM | Corrected by a director | Photo | Entered Mar 1, 2027, 7:14:00 AM",
      "Mon 7:08:00 AM | Confirmed by a director | Entered Mar 1, 2027, 7:16:00 AM",
    ]

    received = visitor.received_text()
    expect received.contains("Photo")
    for name in ["millicent", "fordyce"] {
      expect not received.contains(name) and not received.contains(people.id_of(ford, name))
    }

    expect ford.send(Server.review.log(relay.id)).map(it => it.author)
      == ["fordyce", "fordyce", "millicent", "millicent"]
  })
}

test "a tap that's taken away stays in the history, and both teams have the send-off's"
    with test_tabs {
  play(() => {
    Morning { relay, otters, hares, mill, .. } = morning()
    (slot, sent_off) = (arrival(relay.mill, hares), send_off(relay.mill))
    set_clock("07:20:00")
    mill.send(Server.times.record(relay.id, slot, at("07:20:00")))
    set_clock("07:21:00")
    mill.send(relay.amending(slot, at("07:20:00"), none))
    expect open_tab(relay.page("/team/{hares}")).texts(css(".arrived"))[0] == "No time"
    expect read_history(relay, hares, "Hares at Mill") == [
      "Mon 7:20:00 AM | Recorded by a marshal | Entered Mar 1, 2027, 7:20:00 AM",
      "Taken away by a marshal | Entered Mar 1, 2027, 7:21:00 AM",
    ]

    set_clock("07:31:00")
    mill.send(Server.times.amend(relay.id, sent_off, Seen.of(none), :nobody_sent_off))
    set_clock("07:35:00")
    mill.send(
      Server.times.amend(relay.id, sent_off, Seen.of(some(Mark.nobody_sent_off)), mark("07:30:00"))
    )
    for team_id in [otters, copy hares] {
      expect read_history(relay, team_id, "Send-off at Mill") == [
        "Nobody was sent off | Recorded by a marshal | Entered Mar 1, 2027, 7:31:00 AM",
        "Mon 7:30:00 AM | Mended by a marshal | Entered Mar 1, 2027, 7:35:00 AM",
      ]
    }

    set_clock("07:42:00")
    mill.send(Server.times.record(relay.id, slot, at("07:42:00")))
    expect read_history(relay, hares, "Hares at Mill")[2..]
      == ["Mon 7:42:00 AM | Recorded by a marshal | Entered Mar 1, 2027, 7:42:00 AM"]
    expect open_tab(relay.page("/team/{hares}")).texts(css("td .deficit")) == ["+12:00"]
  })
}

test "a line goes by the job that was used, and an open history keeps up until it's final"
    with test_tabs {
  play(() => {
    Morning { relay, otters, ford, .. } = morning()
    slot = arrival(relay.ford, otters)
    set_clock("08:26:00")
    ford.send(Server.times.record(relay.id, slot, at("08:15:00")))
    set_clock("08:30:00")
    ford.send(
      Server.times.correct(relay.id, slot, Seen.of(some(mark("08:15:00"))), none, "Wrong team")
    )

    visitor = open_tab(relay.page("/team/{otters}"))
    visitor.click("History of Otters at Ford")
    expect open_lines(visitor) == [
      "Mon 8:15:00 AM | Recorded by a marshal | Entered Mar 1, 2027, 8:26:00 AM",
      "Taken away by a director | Wrong team | Entered Mar 1, 2027, 8:30:00 AM",
    ]

    set_clock("08:32:00")
    ford.send(Server.times.correct(relay.id, slot, Seen.of(none), mark("08:17:00"), "Video"))
    expect becomes_true(5s, () => open_lines(visitor).size == 3)
    lines = open_lines(visitor)
    expect lines[2]
      == "Mon 8:17:00 AM | Corrected by a director | Video | Entered Mar 1, 2027, 8:32:00 AM"

    ford.send(relay.finalizing())
    expect read_history(relay, otters, "Otters at Ford") == lines
  })
}

test "a long history with the longest reason and name fits a phone" with test_tabs {
  play(() => {
    relay = new_relay()
    name = "W".repeat(60)
    team_id = relay.enter(1, Name.of(name) else panic("it fits"))
    reason = Reason.of("w".repeat(500)) else panic("it fits")
    var seen: Mark? = none
    for minute in 10..22 {
      to = mark("07:{minute}:00")
      relay.director.send(
        Server.times.correct(relay.id, arrival(relay.mill, team_id), Seen.of(seen), to, reason)
      )
      seen = to
    }

    phone = open_tab(relay.page("/team/{team_id}"))
    phone.resize(320, 640)
    phone.click("History of {name} at Mill")
    expect open_lines(phone).size == 12
    expect not phone.overflows_horizontally(css("dialog, dialog :is(h2, li, li *)"))
    expect phone.bounding_box(css(".history li:first-child")).y > 0
    phone.click("Close")
  })
}

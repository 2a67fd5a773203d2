import server/scenarios { anonymous }
import ./fixtures { run_relay }
import ./main { play }

test "anyone can download the results, where an incomplete team has no total" with scenarios {
  play(() => {
    (relay, _) = run_relay()
    _ = relay.enter(5, "=1+1")
    expect anonymous().get("/results/{relay.id}").body.lines()[1..] == [
      "1,2,Hares,2:45:00,0:00:00,,0:55:00,,1:00:00,,0:50:00",
      "2,1,Otters,2:52:30,0:12:30,,1:12:30,,0:50:00,,0:50:00",
      "3,3,Snails,4:05:00,1:10:00,,2:10:00,,1:00:00,,0:55:00",
      "Incomplete,4,Owls,,,,0:45:00,,,,",
      `"Incomplete","5","'=1+1","","","","","","","",""`,
    ]
    expect anonymous().get("/results/nothing").status() == 404
  })
}

test "in a race with waves, each team's wave follows its name" with scenarios {
  play(() => {
    relay = fixtures.run_wave_relay().relay
    lines = anonymous().get("/results/{relay.id}").body.lines().map(line => Text(line))
    expect lines[0].contains("Place,Bib,Team,Wave,True time,Hidden deficit,Leg 1 runner,")
    expect lines[1..] == [
      "1,2,Hares,Fast,2:45:00,0:00:00,,0:50:00,,1:00:00,,0:55:00",
      "2,3,Owls,Fast,2:47:00,0:12:00,,1:12:00,,0:55:00,,0:40:00",
      "3,1,Otters,Main,3:10:00,0:00:00,,1:10:00,,1:05:00,,0:55:00",
    ]
  })
}

import test_tabs { css, role }
import server/scenarios
import ./fixtures { at, new_relay, point }
import ./main { play }
import ./people { invited }
import ./races

with scenarios

test "a point takes its place by distance, and the furthest is the finish" with test_tabs {
  play(() => {
    relay = new_relay()
    tab = relay.director.open_tab(relay.page("/course"))
    tab.click("Add a point")
    tab.type("Place", "Quarry")
    tab.type("Distance from the start, in km", "10")
    tab.click("Add point")
    expect tab.is_visible("Mill is already at that distance.")
    tab.type("Distance from the start, in km", "15.25")
    tab.click("Add point")
    expect tab.texts(css(".about strong")) == ["Mill", "Quarry", "Ford", "Harbor"]

    tab.click("Remove Harbor")
    tab.click("Remove")
    expect tab.texts(css(".about small"))
      == ["10 km · Cutoff Mon 7:00 AM", "15.25 km · No cutoff", "22.5 km · Finish"]
  })
}

test "a director appoints a marshal, and stands them down" with test_tabs {
  play(() => {
    (relay, (_, mo)) = (new_relay(), invited("mo"))
    tab = relay.director.open_tab(relay.page("/course"))
    tab.type("Marshals at Ford", "mo@")
    tab.click(role(:option, "mo (mo@example.com)"))
    marshals = relay.director.send(Server.course.with_marshals(relay.id)).map(it => it.marshal_ids)
    expect marshals[1] == [mo] and marshals[0].is_empty()
    tab.click(css(".chip-remove"))
    expect relay.director.send(Server.course.with_marshals(relay.id))[1].marshal_ids.is_empty()
  })
}

test "a cutoff can't come before the start, whichever of them is edited" {
  play(() => {
    relay = new_relay()
    early = Server.course.add_point(relay.id, point("Gate", 1, at("06:00:00")))
    expect relay.director.send(early) fails e and e.message.contains("after the race's start")

    details = relay.director.send(Server.races.get(relay.id)).details
    later = Edit.of(details, rows.RaceDetails { ..details, starts: at("07:00:00") })
    expect relay.director.send(Server.races.update(relay.id, later)) fails e
      and e.message.contains("the cutoff at Mill")
  })
}

test "only a director changes the course, and only a member can marshal" {
  play(() => {
    (relay, (mo, mo_id)) = (new_relay(), invited("mo"))
    expect mo.send(Server.course.set_marshal(relay.id, relay.mill, mo_id, true)) fails e
      and e.kind is :forbidden
    expect mo.send(Server.course.add_point(relay.id, point("Pub", 5, none))) fails e
      and e.kind is :forbidden
    expect relay.director.send(Server.course.set_marshal(relay.id, relay.mill, "x", true)) fails e
      and e.message == "That person no longer has an account."
  })
}

test "a director edits the race and a point, and what they leave alone is kept" with test_tabs {
  play(() => {
    relay = new_relay()
    tab = relay.director.open_tab(relay.page("/course"))
    tab.click("Edit race")
    tab.type("Distances in", "miles")
    tab.click("Save")
    tab.click("Edit Ford")
    tab.type("Cutoff", "2027-03-01T09:45")
    tab.click("Save")
    expect tab.texts(css(".about small"))[1] == "22.5 miles · Cutoff Mon 9:45 AM"
    expect relay.director.send(Server.races.get(relay.id)).details.starts == at("06:00:00")
  })
}

import test_tabs { css }
import server/scenarios
import ./account { joined }
import ./main { play }
import ./zoo { new_trip, only_organizers, zoo_in_a_roll, zoo_trip }

with scenarios

test "whoever starts a trip organizes it, and has to name it" with test_tabs {
  play(() => {
    tab = joined("ann").open_tab("/")
    expect tab.is_visible("No trips coming up")
    tab.click("New trip")
    tab.type("Trip name", " ")
    tab.type("Date", "2027-03-05")
    tab.click("Create trip")
    expect tab.is_visible("Name the trip, in up to 80 characters.")
    tab.type("Trip name", "Zoo")
    tab.click("Create trip")
    tab.visit("/")
    expect tab.texts(css(".about strong, .about small"))
      == ["Zoo", "Friday, March 5, 2027", "0 pupils, 1 adult"]
    expect tab.texts(css(".trip .badge")) == ["Organizer"]
  })
}

test "the list has only one's own trips, with those nearest to today first" with test_tabs {
  play(() => {
    ann = joined("ann")
    _ = new_trip(ann, "Farm", "2027-04-01")
    _ = new_trip(ann, "Castle", "2027-01-10")
    _ = new_trip(ann, "Zoo", "2027-03-01")
    _ = new_trip(ann, "Museum", "2027-02-28")
    _ = new_trip(joined("bo"), "Beach")
    tab = ann.open_tab("/")
    expect tab.texts(css(".coming strong")) == ["Zoo", "Farm"]
    expect tab.texts(css(".earlier strong")) == ["Museum", "Castle"]
  })
}

test "an organizer renames a trip, and can delete it once its roll has ended" with test_tabs {
  play(() => {
    trip = zoo_in_a_roll()
    _ = new_trip(trip.ann.client, "Farm")
    trip.bo.send(trip.tick("Ava"))
    trip.bo.send(trip.offer("Ava", trip.cy))
    ann = trip.open(trip.ann, "/team")
    ann.type("Trip name", "Safari park")
    ann.click("Save trip")
    expect trip.bo.client.send(Server.trips.mine())[0].details.name == "Safari park"

    for press in ["Delete trip", "Delete it"] { ann.click(press) }
    expect ann.is_visible("A roll is under way. End it before you delete the trip.")
    trip.ann.send(trip.end_roll_early(1))
    for press in ["Delete trip", "Delete it"] { ann.click(press) }
    expect ann.texts(css(".coming strong")) == ["Farm"]
    expect trip.bo.client.send(Server.trips.mine()).is_empty()
  })
}

test "a chaperone can't edit or delete a trip" {
  play(() => {
    trip = zoo_trip()
    seen = trip.bo.client.send(Server.trips.one(trip.id))
    renaming = Edit.of(seen.details, TripDetails { ..seen.details, name: "Pub" })
    expect trip.bo.client.send(Server.trips.update(trip.id, renaming)) fails e
      and e.message == only_organizers
    expect trip.bo.refusal(Server.trips.delete(Seen.of(seen))) == only_organizers
  })
}

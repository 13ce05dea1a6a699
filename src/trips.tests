import test_tabs { css }
import server/scenarios { TestClient }
import ./account { joined }
import ./main { play }

with scenarios

pub fn new_trip(organizer: TestClient, name: TripName, day: Str = "2027-03-01") -> Text {
  date = time.Date.parse(day) else panic("that isn't a date")
  organizer.send(Server.trips.create(TripDetails { name, date }))
}

test "whoever starts a trip organizes it, and has to name it" with test_tabs {
  play(() => {
    tab = joined("ann").open_tab("/")
    expect tab.is_visible("No trips coming up")
    tab.click("New trip")
    tab.type("Trip name", " ")
    tab.type("Date", "2027-03-05")
    tab.click("Create trip")
    expect tab.is_visible("Name the trip, in up to 80 characters.")
    tab.type("Trip name", "Zoo")
    tab.click("Create trip")
    tab.visit("/")
    expect tab.texts(css(".about > *")) == ["Zoo", "Friday, March 5, 2027", "0 pupils, 1 adult"]
    expect tab.texts(css(".trip .badge")) == ["Organizer"]
  })
}

test "the list has only one's own trips, with those nearest to today first" with test_tabs {
  play(() => {
    ann = joined("ann")
    _ = new_trip(ann, "Farm", "2027-04-01")
    _ = new_trip(ann, "Castle", "2027-01-10")
    _ = new_trip(ann, "Zoo", "2027-03-01")
    _ = new_trip(ann, "Museum", "2027-02-28")
    _ = new_trip(joined("bo"), "Beach")
    tab = ann.open_tab("/")
    expect tab.texts(css(".coming strong")) == ["Zoo", "Farm"]
    expect tab.texts(css(".earlier strong")) == ["Museum", "Castle"]
  })
}

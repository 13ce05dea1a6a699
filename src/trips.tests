import test_tabs
import server/scenarios
import ./account { joined }
import ./main { play }

test "a trip needs a name" with scenarios, test_tabs {
  play(() => {
    tab = joined("ann").open_tab("/")
    tab.type("Trip name", " ")
    tab.type("Date", "2027-03-05")
    tab.click("Create trip")
    expect tab.is_visible("Name the trip, in up to 80 characters.")
    tab.type("Trip name", "Zoo")
    tab.click("Create trip")
    expect tab.value("Trip name") == ""
  })
}

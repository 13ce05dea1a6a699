// Follows the example in README.md, press by press. Change the two together.
import test_tabs { css, open_tab }
import server/scenarios { wait }
import ./account { join_by_form }
import ./main { play }
import ./screens { my_group }

test "README's example goes from a new server, through a handover, to a complete roll"
    with scenarios, test_tabs {
  set_time_limit(2m)
  play(() => {
    ann = open_tab("/")
    join_by_form(ann, "Ann")
    ann.click("New trip")
    ann.type("Trip name", "Zoo")
    ann.type("Date", "2027-03-01")
    for press in ["Create trip", "Team", "Copy link"] { ann.click(press) }

    link = ann.copied() else panic("it was copied")
    bo = open_tab("/join/{link.cut_last('/').1 else panic("it has a code")}", browser: "private")
    join_by_form(bo, "Bo")
    bo.click("Ask to join")
    wait(2s)
    ann.click("Let Bo in")
    wait(2s)
    bo.click("Open the trip")

    for press in ["Pupils", "Add pupils"] { ann.click(press) }
    ann.type("Names, one on each line", "Ava\nBen")
    ann.type("Give them to", "Ann (has 0)")
    ann.click("Add to the list")

    for press in ["My group", "Hand over Ben", "To Bo", "Offer"] { ann.click(press) }
    expect ann.is_visible("Still with you until Bo accepts")
    wait(2s)
    expect bo.is_visible("Ben is coming from Ann")
    for press in ["Accept Ben", "Yes, I have them"] { bo.click(press) }
    wait(2s)
    expect my_group(ann) == ["You have 1 pupil", "Ava"]
    expect my_group(bo) == ["You have 1 pupil", "Ben"]

    for press in ["Call a roll", "Start counting"] { ann.click(press) }
    wait(2s)
    ann.click("Tick Ava")
    expect ann.is_visible("1 of 2 counted") and not ann.is_visible("Complete the roll")
    bo.click("Tick Ben")
    wait(2s)
    ann.click("Complete the roll")
    wait(2s)
    for tab in [ann, bo] {
      expect tab.texts(css(".roll .badge, .total")) == ["Complete", "2 of 2 counted"]
    }
  })
}

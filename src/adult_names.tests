// An adult changes their own name.
import calls { Edit }
import test_tabs { BrowserTab, css }
import server/scenarios { anonymous, kill, start, wait }
import ./account { joined, signed_in }
import ./board
import ./main { play }
import ./people
import ./team
import ./typed_text { silent_controls }
import ./zoo { Person, Zoo, apply, let_in, new_trip, zoo_at_the_gate, zoo_trip, zoo_without_pupils }

with scenarios, test_tabs

const changed = "Your name has been changed."
const refused = "Enter a name of up to 100 characters."

// Di created her account as "Mum". She's a chaperone with no pupils.
fn let_di_in(trip: Zoo) -> Person { let_in(trip.ann.client, trip.id, joined("Mum")) }

fn save_name(tab: BrowserTab, typed: Str) {
  tab.type("Your name", typed)
  tab.click("Save name")
}

test "the new name shows on her own page, and on a Team screen that's already open" {
  play(() => {
    trip = zoo_trip()
    (di, bo) = (let_di_in(trip).client.open_tab("/account"), trip.open(trip.bo, "/team"))
    expect di.value("Your name") == "Mum" and not di.is_visible(changed)
    save_name(di, "  Di Fox ")
    expect di.is_visible(changed) and di.value("Your name") == "Di Fox"
    expect di.texts(css(".account .wide-only")) == ["Di Fox"]
    wait(2s)
    expect bo.texts(css(".adults strong")) == ["Ann", "Bo (you)", "Cy", "Di Fox"]
    expect bo.texts(css(".adults li:last-child small")) == ["Chaperone · 0 pupils", "07700 900123"]
  })
}

test "lists sort by the new name, and a handover uses it" {
  play(() => {
    trip = zoo_trip()
    di = let_di_in(trip)
    di.change_name("Abi Fox")
    bo = trip.open(trip.bo, "/team")
    expect bo.texts(css(".adults strong")) == ["Abi Fox", "Ann", "Bo (you)", "Cy"]
    for press in ["My group", "Hand over Ava", "To Abi Fox", "Offer"] { bo.click(press) }
    di.send(trip.accept("Ava"))
    bo.click("Everyone")
    expect bo.texts(css(".group:first-child h3, .group:first-child a")) == ["Abi Fox", "Ava"]
    expect trip.history_of(trip.pupil("Ava").id)
      == ["Abi Fox accepted Ava from Bo", "Bo offered Ava to Abi Fox", "Ann listed Ava with Bo"]
  })
}

test "a blank or long name is refused, but the same name or one of 100 letters isn't" {
  play(() => {
    di = let_di_in(zoo_trip())
    tab = di.client.open_tab("/account")
    tab.click("Save name")
    expect tab.is_visible(changed)
    for typed in ["   ", "x".repeat(101), ""] {
      save_name(tab, typed)
      expect tab.is_visible(refused) and not tab.is_visible(changed) and di.name() == "Mum"
    }

    for typed in ["Mum", "x".repeat(100)] {
      save_name(tab, typed)
      expect tab.is_visible(changed) and not tab.is_visible(refused) and di.name() == typed
    }
  })
}

test "a name is counted in characters, without the spaces around it" {
  play(() => {
    di = let_di_in(zoo_trip())
    for typed in ["\t\n", "\u{a0}\u{3000}", " \u{200b} ", "𠮷".repeat(101)] {
      expect di.change_name(typed) fails e and e.message == refused
    }

    di.change_name("\u{a0} {"𠮷".repeat(100)}\u{3000}")
    expect di.name() == "𠮷".repeat(100)
  })
}

test "an adult's name keeps the spaces inside it, which a pupil's doesn't" {
  play(() => {
    trip = zoo_without_pupils()
    trip.ann.send(trip.list("  Eve   Fox ", trip.bo))
    trip.bo.change_name("  Bo   Fox ")
    expect trip.who_has_whom() == "Eve Fox: Bo   Fox" and trip.bo.name() == "Bo   Fox"
  })
}

test "a lone NUL isn't a name" {
  play(() => {
    bo = zoo_trip().bo
    expect bo.change_name("\u{0}") fails e and e.message == refused
    expect bo.name() == "Bo"
  })
}

test "no adult gets a name that shows nothing, by changing it, joining or being invited" {
  play(() => {
    (di, admin) = (joined("Mum"), signed_in("admin"))
    for typed in silent_controls() + ["\u{200e}", " \u{0}\u{ad} "] {
      expect di.send(Server.account.change_name(Edit.of("Mum", typed))) fails e
        and e.message == refused
    }

    name = UserName.of(each("\u{0}", "\u{9f}", " \u{200e}")) else panic("that isn't blank")
    expect anonymous().send(Server.account.join(name, "ed@example.com", "a-password", none)) fails e
      and (e.message, e.field) == (refused, "name")
    expect admin.send(Server.people.invite(name, "ed@example.com", :member)) fails e
      and (e.message, e.field) == (refused, "name")
  })
}

test "a visitor can't change any name" {
  play(() => {
    di = let_di_in(zoo_trip())
    expect anonymous().post_call(Server.account.change_name(Edit.of("Mum", "Mal"))).status() == 401
    expect di.name() == "Mum"
  })
}

test "the new name shows on a trip that she has asked to join, and on the staff's list" {
  play(() => {
    trip = zoo_trip()
    (di, farm) = (let_di_in(trip), new_trip(trip.ann.client, "Farm"))
    _ = apply(trip.ann.client, farm, di.client)
    ann = trip.ann.client.open_tab("/trips/{farm}/team")
    admin = signed_in("admin").open_tab("/people")
    di.change_name("Di Fox")
    wait(2s)
    expect ann.texts(css(".applicants div > *")) == ["Di Fox", "Mum@example.com"]
    expect admin.has_text(css("main .list"), "Di Fox (Mum@example.com)")
    expect di.client.send(Server.board.current(farm)) fails e and e.kind is :not_found
  })
}

test "a name can change during a roll, which goes on as it was" {
  play(() => {
    trip = zoo_trip()
    di = let_di_in(trip)
    trip.ann.send(trip.call_roll(1, "Gate"))
    trip.bo.send(trip.tick("Ava"))
    di.change_name("Di Fox")
    expect di.name() == "Di Fox" and trip.roll().outcome is :open
    expect trip.open(di).is_visible("1 of 4 counted")
    expect trip.who_has_whom() == "Ava: Bo, Ben: Bo, Cal: Bo, Dee: Cy"
  })
}

test "taking another adult's name gives her nothing of theirs" {
  play(() => {
    trip = zoo_at_the_gate()
    di = let_di_in(trip)
    di.change_name("Bo")
    team = trip.ann.client.send(Server.team.list(trip.id))
    expect team.filter(it => it.name == "Bo").map(it => (it.id, it.pupil_count))
      == [(trip.bo.id, 3), (di.id, 0)]
    ava = trip.board(di).pupils[0]
    expect ava.details.name == "Ava" and ava.details.care_note == "" and ava.collectors is none
    expect di.refusal(trip.offer("Ava", trip.cy))
      == "Only a pupil's own adult or an organizer can do that. Ava is with Bo."
    expect di.refusal(trip.sign_out("Ava", :person("Sam Reed")))
      == "Only a pupil's own adult can sign them out. Ava is with Bo."
  })
}

test "the new name lasts through a restart, with the same address and password" {
  play(() => {
    di = let_di_in(zoo_trip())
    di.change_name("Di Fox")
    kill()
    start([])
    expect di.name() == "Di Fox" and signed_in("mum").send(Server.account.my_name()) == "Di Fox"
  })
}

test "the first admin changes their name, and is still an admin after a restart" {
  play(() => {
    tab = signed_in("admin").open_tab("/account")
    expect tab.value("Your name") == "Admin"
    save_name(tab, "Pat Lee")
    kill()
    start([])
    expect signed_in("admin").send(Server.people.list()).map(it => (it.name, it.role))
      == [("Pat Lee", :admin)]
  })
}

test "an admin can't change the name of someone who has joined by inviting them" {
  play(() => {
    di = let_di_in(zoo_trip())
    inviting = Server.people.invite("Mal", "mum@example.com", :member)
    expect signed_in("admin").send(inviting) fails _
    expect di.name() == "Mum"
  })
}

test "a save whose reply is lost isn't an error" {
  play(() => {
    di = let_di_in(zoo_trip())
    tab = di.client.open_tab("/account")
    tab.set_network(:lost_reply(1))
    save_name(tab, " Di Fox")
    wait(10s)
    expect tab.is_visible(changed) and di.name() == "Di Fox"
  })
}

test "a change on another device stops the form once, as it does the app's other forms" {
  play(() => {
    di = let_di_in(zoo_trip())
    tab = di.client.open_tab("/account")
    tab.type("Your name", "Di Lee")
    di.change_name("Di Lee")
    wait(2s)
    tab.click("Save name")
    expect tab.is_visible("This changed while you were editing.")
    tab.click("Save name")
    expect tab.is_visible(changed) and di.name() == "Di Lee"
  })
}

test "a stale screen doesn't undo a change of name" {
  play(() => {
    di = let_di_in(zoo_trip())
    di.change_name("Di Fox")
    expect di.client.send(Server.account.change_name(Edit.of("Mum", "Mother"))) fails _
    expect di.name() == "Di Fox"
  })
}

test "an offer's form that's already open follows the new names" {
  play(() => {
    trip = zoo_trip()
    ann = trip.open(trip.ann, "/pupils/{trip.pupil("Ava").id}")
    for press in ["Hand over", "To Cy"] { ann.click(press) }
    trip.bo.change_name("Bo Fox")
    trip.cy.change_name("Abi")
    wait(2s)
    expect ann.is_visible("They stay with Bo Fox until the handover is accepted.")
    expect ann.texts(css("[role=radiogroup] span")) == ["Abi", "Ann"]
    ann.click("Offer")
    expect trip.pupil("Ava").handover?.receiver.id == trip.cy.id
  })
}

test "the list of pupils stays filtered by an adult, and not by the name that they had" {
  play(() => {
    trip = zoo_trip()
    ann = trip.open(trip.ann, "/pupils")
    ann.click("Filter by With")
    ann.click("Bo")
    trip.bo.change_name("Bo Fox")
    trip.cy.change_name("Bo")
    wait(2s)
    expect ann.texts(css(".row-link")) == ["Ava", "Ben", "Cal"] and ann.is_checked("Bo Fox")
  })
}

test "the longest name pushes nothing off its owner's screen, or off anyone else's phone" {
  set_time_limit(2m)
  play(() => {
    trip = zoo_trip()
    trip.bo.change_name("W".repeat(100))
    trip.ann.send(trip.call_roll(1, "Gate"))
    trip.bo.send(trip.tick("Ava"))
    trip.bo.send(trip.offer("Ava", trip.cy))
    trip.cy.send(trip.offer("Dee", trip.bo))
    expect not trip.bo.client.open_tab("/account").overflows_horizontally(css(".shell > header"))

    cy = trip.open(trip.cy)
    cy.resize(390, 800)
    ava: Text = "/pupils/{trip.pupil("Ava").id}"
    for screen in ["", "/everyone", "/pupils", ava, "/history", "/team", "/going-home"] {
      cy.visit("/trips/{trip.id}{screen}")
      expect not cy.overflows_horizontally(css("main"))
    }
  })
}

// ## The past

// Cy is an organizer too. She calls a roll that misses Dee, takes Ava, and signs Dee out.
fn cys_morning() -> Zoo {
  trip = zoo_at_the_gate()
  trip.ann.send(Server.team.set_role(trip.id, trip.cy.id, :organizer))
  trip.cy.send(trip.call_roll(1, "Gate"))
  trip.cy.send(trip.end_roll_early(1))
  trip.bo.send(trip.offer("Ava", trip.cy))
  trip.cy.send(trip.accept("Ava"))
  trip.cy.send(trip.sign_out("Dee", :alone))
  trip
}

test "an adult who takes another's name doesn't pass them what she did, even after she's removed" {
  play(() => {
    trip = cys_morning()
    trip.cy.send(trip.offer("Ava", trip.bo))
    trip.bo.send(trip.accept("Ava"))
    trip.ann.send(Server.team.remove(trip.id, trip.cy.id))
    trip.cy.change_name("Bo")
    line = "Cy signed Dee out to go home alone"
    expect trip.handovers() == [
      "Bo accepted Ava from Cy",
      "Cy offered Ava to Bo",
      line,
      "Cy accepted Ava from Bo",
      "Bo offered Ava to Cy",
    ]

    now = trip.board(trip.ann)
    expect trip.history_of(now.gone_home[0].pupil_id).last() == "Ann listed Dee with Cy"
    expect now.gone_home[0].line == line and now.absentees[0].how_they_left == line
    expect trip.roll().called_by == "Cy"
  })
}

test "an open History gives the new names under the lines that have the old ones" {
  play(() => {
    trip = cys_morning()
    ann = trip.open(trip.ann, "/history")
    expect ann.count(css(".new-names")) == 0
    trip.cy.change_name("Cy Lee")
    trip.bo.change_name("Bo Fox")
    trip.cy.send(trip.offer("Ava", trip.ann))
    wait(2s)
    expect ann.texts(css(".timeline p, .new-names")) == [
      "Cy Lee offered Ava to Ann",
      "Cy signed Dee out to go home alone",
      "Cy is now called Cy Lee.",
      "Cy accepted Ava from Bo",
      "Cy is now called Cy Lee. Bo is now called Bo Fox.",
      "Bo offered Ava to Cy",
      "Bo is now called Bo Fox. Cy is now called Cy Lee.",
    ]
  })
}

test "an adult who borrows a name for a moment is still shown to be the one who acted" {
  play(() => {
    trip = zoo_at_the_gate()
    trip.bo.change_name("Cy")
    trip.bo.send(trip.sign_out("Ava", :person("Sam Reed")))
    trip.bo.change_name("Bo")
    expect trip.open(trip.ann, "/history").texts(css(".timeline p, .new-names"))
      == ["Cy signed Ava out to Sam Reed", "Cy is now called Bo."]
  })
}

test "each record keeps the name of its own time, through several changes" {
  play(() => {
    trip = zoo_trip()
    trip.bo.change_name("Bo A")
    trip.ann.send(trip.list("Eve", trip.bo))
    trip.bo.change_name("Bo B")
    trip.ann.send(trip.offer("Eve", trip.ann))
    trip.ann.send(trip.accept("Eve"))
    trip.bo.change_name("Bo C")
    trip.ann.send(trip.offer("Eve", trip.bo))
    trip.bo.change_name("Bo D")
    expect trip.history_of(trip.pupil("Eve").id) == [
      "Ann offered Eve to Bo C",
      "Ann accepted Eve from Bo B",
      "Ann offered Eve to Ann",
      "Ann listed Eve with Bo A",
    ]
  })
}

import test_tabs { BrowserTab, css, role }
import server/scenarios { kill, start, wait }
import ./main { play }
import ./sign_outs
import ./team
import ./zoo { Zoo, zoo_at_the_gate, zoo_without_pupils }

with scenarios, test_tabs

fn progress(tab: BrowserTab) -> Text { tab.texts(css(".progress")).join("") }
fn choices(tab: BrowserTab) -> List<Text> { tab.texts(css(".collectors button")) }

test "a sign-out takes two presses, with the care note in view, and shows on every phone" {
  play(() => {
    trip = zoo_at_the_gate()
    (bo, cy) = (trip.open(trip.bo), trip.open(trip.cy, "/everyone"))
    for tab in [bo, cy] { tab.click("Going home") }
    expect progress(cy) == "0 of 4 gone home"
    expect cy.texts(css(".my-pupils p")) == ["Dee", "May go home with Pat Fox, or alone"]
    expect cy.texts(css(".other-pupils p")) == ["Ava with Bo", "Ben with Bo", "Cal with Bo"]
    expect not cy.is_visible("Sign out Ava")

    bo.click("Sign out Ava")
    expect bo.texts(css("dialog .care-note")) == ["Inhaler"]
    expect choices(bo) == ["Sam Reed", "Jo Reed"]
    bo.click("Jo Reed")
    wait(2s)
    expect progress(cy) == "1 of 4 gone home" and cy.is_visible("Bo signed Ava out to Jo Reed")
    expect trip.open(trip.bo).is_visible("You have 2 pupils")

    wait(5m)
    for press in ["Sign out Ben", "Go home alone"] { bo.click(press) }
    wait(2s)
    expect cy.texts(css(".gone-home p, .gone-home small, .gone-home button")) == [
      "Bo signed Ben out to go home alone", "Mar 1, 2027, 9:05 AM",
      "Bo signed Ava out to Jo Reed", "Mar 1, 2027, 9:00 AM",
    ]
    expect cy.texts(css("main h2")) == ["My pupils", "With other adults", "Gone home"]
  })
}

test "an adult is told what stands in the way before they choose" {
  play(() => {
    trip = zoo_at_the_gate()
    bo = trip.open(trip.bo, "/going-home")
    bo.click("Sign out Cal")
    expect bo.is_visible("Nobody is named to collect Cal. Ask an organizer.")
    for press in ["Cancel", "Sign out Ava"] { bo.click(press) }
    trip.bo.send(trip.offer("Ava", trip.cy))
    wait(2s)
    expect bo.is_visible("Ava is in the middle of a handover. Settle that first.")
    trip.ann.send(trip.call_roll(1, "Gate"))
    wait(2s)
    expect bo.is_visible("Nobody can be signed out during a roll. End the roll first.")
    expect choices(bo).is_empty()

    trip.cy.send(trip.accept("Ava"))
    wait(2s)
    expect not bo.screen().contains("Inhaler") and not bo.screen().contains("Reed")
  })
}

test "a sign-out that's overtaken by a change of collectors is refused, and can be made afresh" {
  play(() => {
    trip = zoo_at_the_gate()
    bo = trip.open(trip.bo, "/going-home")
    bo.click("Sign out Ava")
    bo.set_network(:late_request(1s))
    bo.click("Sam Reed")
    trip.allow("Ava", "Jo Reed")
    wait(5s)
    bo.set_network(:ok)
    expect bo.is_visible("Ava can no longer go home that way. Check, and try again.")
    expect choices(bo) == ["Jo Reed"] and trip.pupil("Ava").adult.name == "Bo"
    bo.click("Jo Reed")

    ann = trip.open(trip.ann, "/going-home")
    for press in ["Take back Ava's sign-out", "Take it back"] { ann.click(press) }
    wait(2s)
    expect bo.texts(css(".my-pupils p"))[..3] == ["Ava", "May go home with Jo Reed", "Inhaler"]
    expect choices(bo).is_empty() and progress(bo) == "0 of 4 gone home"
  })
}

test "a question about one sign-out isn't answered for a later one" {
  play(() => {
    trip = zoo_at_the_gate()
    trip.bo.send(trip.sign_out("Ben", :alone))
    ann = trip.open(
      trip.ann,
      each("/going-home", "/pupils/{trip.board(trip.ann).gone_home[0].pupil_id}"),
    )
    ann.click("Take back Ben's sign-out")
    trip.bo.send(trip.take_back("Ben"))
    trip.bo.send(trip.sign_out("Ben", :alone))
    wait(2s)
    expect not ann.is_visible("Take it back") and trip.board(trip.ann).gone_home.size == 1
  })
}

test "a sign-out gets through a lost request, a lost reply or a repeat, and is logged once" {
  play(() => {
    trip = zoo_at_the_gate()
    bo = trip.open(trip.bo, "/going-home")
    bo.click("Sign out Ben")
    bo.set_network(each(:lost_request(1), :lost_reply(1), :repeat(5s)))
    bo.click("Go home alone")
    wait(20s)
    expect progress(bo) == "1 of 4 gone home" and not bo.screen().contains("no longer")
    expect trip.handovers() == ["Bo signed Ben out to go home alone"]
  })
}

test "the count keeps those whose adult has left, and two pupils who had the same name" {
  play(() => {
    trip = zoo_at_the_gate()
    trip.cy.send(trip.sign_out("Dee", :person("Pat Fox")))
    trip.cy.send(Server.team.remove(trip.id, trip.cy.id))
    trip.bo.send(trip.sign_out("Ava", :person("Sam Reed")))
    trip.ann.send(trip.list("Ava", trip.bo))
    ann = trip.open(trip.ann, "/going-home")
    expect progress(ann) == "2 of 5 gone home"
    for press in ["Take back Dee's sign-out", "Take it back"] { ann.click(press) }
    expect ann.is_visible("Dee can't go back to Cy, who is no longer on the trip.")

    ann.click("Bo signed Ava out to Sam Reed")
    expect ann.texts(css("main hgroup > *")) == ["Ava", "Gone home"]
    expect not ann.screen().contains("Inhaler") and not ann.screen().contains("Jo Reed")
  })
}

test "once everyone has gone home the screens say so, even after a restart" {
  play(() => {
    trip = zoo_at_the_gate()
    trip.ann.send(trip.take_off("Cal"))
    trip.bo.send(trip.sign_out("Ava", :person("Sam Reed")))
    trip.bo.send(trip.sign_out("Ben", :alone))
    trip.cy.send(trip.sign_out("Dee", :alone))
    if each(false, true) {
      kill()
      start([])
    }

    expect trip.open(trip.ann, "/pupils").is_visible("Nobody is left on the list.")
    ann = trip.open(trip.ann)
    expect not ann.is_visible("Get the trip ready")
    ann.click("Going home")
    expect progress(ann) == "All 3 have gone home."
    for press in ["Take back Ava's sign-out", "Take it back"] { ann.click(press) }
    expect progress(ann) == "2 of 3 gone home" and trip.pupil("Ava").details.care_note == "Inhaler"
  })
}

test "a trip with no pupils doesn't say that anyone has gone home, and one with one does" {
  play(() => {
    trip = zoo_without_pupils()
    ann = trip.open(trip.ann, "/going-home")
    expect ann.texts(css("main h1, main h2, main p"))
      == ["Going home", "No pupils are on the list."]
    trip.ann.send(trip.list("Ava", trip.bo))
    trip.allow("Ava", "alone")
    trip.bo.send(trip.sign_out("Ava", :alone))
    wait(2s)
    expect progress(ann) == "The only pupil has gone home."
  })
}

test "the largest trip goes home" {
  set_time_limit(5m)
  play(() => {
    trip = zoo_without_pupils()
    names = List.filled_by(500, n => "Pupil {n}")
    trip.ann.send(trip.list(names.join("\n"), trip.bo))
    trip.ann.send(trip.paste(names.map(name => "{name}: A, B, C, D, E, alone").join("\n")))
    for card in trip.board(trip.bo).pupils {
      trip.bo.send(Server.sign_outs.sign_out(trip.id, card.id, :alone))
    }

    bo = trip.open(trip.bo, "/going-home")
    expect progress(bo) == "All 500 have gone home."
    for press in ["Take back Pupil 7's sign-out", "Take it back"] { bo.click(press) }
    expect progress(bo) == "499 of 500 gone home"
  })
}

// ## With no signal

fn can_press(tab: BrowserTab, label: Str) -> Bool {
  tab.is_visible(role(:button, label)) and tab.is_enabled(label)
}

// Bo has pressed "Sign out" for Ava, lost his signal, and pressed Sam Reed.
fn press_sam_with_no_signal(trip: Zoo) -> BrowserTab {
  bo = trip.open(trip.bo, "/going-home")
  bo.click("Sign out Ava")
  bo.set_network(:offline)
  bo.click("Sam Reed")
  bo
}

test "a sign-out that's on its way says so, and offers no other choice and no Cancel" {
  play(() => {
    trip = zoo_at_the_gate()
    bo = press_sam_with_no_signal(trip)
    expect not can_press(bo, "Jo Reed") and not can_press(bo, "Cancel")
    expect bo.is_visible("Signing Ava out to Sam Reed…")
    wait(10s)
    bo.set_network(:ok)
    wait(20s)
    expect trip.handovers() == ["Bo signed Ava out to Sam Reed"]
    expect progress(bo) == "1 of 4 gone home" and not bo.screen().contains("Signing")
    expect not bo.is_visible(role(:alert))
  })
}

test "a sign-out that never gets through is reported, and the adult chooses again" {
  play(() => {
    trip = zoo_at_the_gate()
    bo = press_sam_with_no_signal(trip)
    wait(3m)
    bo.set_network(:ok)
    wait(10s)
    expect trip.pupil("Ava").adult.name == "Bo" and not bo.screen().contains("Signing")
    expect bo.is_visible("Ava wasn't signed out. The server can't be reached. Please try again.")
    bo.click("Jo Reed")
    wait(2s)
    expect trip.handovers() == ["Bo signed Ava out to Jo Reed"]
  })
}

test "sign-outs that fail after their forms were closed are each reported by name" {
  play(() => {
    trip = zoo_at_the_gate()
    bo = press_sam_with_no_signal(trip)
    for press in ["Close", "Sign out Ben", "Go home alone", "Close"] { bo.click(press) }
    expect bo.texts(css(".my-pupils [role=status]"))
      == ["Signing Ava out to Sam Reed…", "Signing Ben out to go home alone…"]
    wait(3m)
    for name in ["Ava", "Ben"] {
      expect bo.has_text(css("body"), "{name} wasn't signed out.")
        and can_press(bo, "Sign out {name}")
    }

    bo.set_network(:ok)
    for press in ["Sign out Ava", "Jo Reed"] { bo.click(press) }
    wait(2s)
    expect trip.handovers() == ["Bo signed Ava out to Jo Reed"]
    expect not bo.screen().contains("Ava wasn't") and bo.screen().contains("Ben wasn't")
  })
}

table GatePress | label: Str {
  ava           | "Sign out Ava"
  ben           | "Sign out Ben"
  sam           | "Sam Reed"
  jo            | "Jo Reed"
  alone         | "Go home alone"
  cancel        | "Cancel"
  close         | "Close"
  escape        | ""
}

test "whatever the screen lets an adult press with no signal, the record is what they last chose" (
  presses: [GatePress; 12],
) {
  set_time_limit(5m)
  play(() => {
    trip = zoo_at_the_gate()
    bo = trip.open(trip.bo, "/going-home")
    bo.click("Sign out Ava")
    bo.set_network(:offline, optional: true)
    var chosen = Map<Text, Text>(), asking_about = "Ava"
    for press in presses {
      wait(1s)
      is_behind_the_form = press is :ava | :ben and bo.count(css("dialog[open]")) > 0
      if press is :escape {
        bo.press("escape")
      } else if can_press(bo, press.label) and not is_behind_the_form {
        bo.click(press.label)
        match press {
          :ava => asking_about = "Ava"
          :ben => asking_about = "Ben"
          :sam | :jo => chosen[asking_about] = press.label
          :alone => chosen[asking_about] = "go home alone"
          :cancel => _ = chosen.swap_remove(asking_about)
          :close | :escape => {}
        }
      }

      for name in ["Ava", "Ben"] {
        said = bo.texts(css(".my-pupils p")).filter(it => it.starts_with("Signing {name}"))
        expect said.first() == chosen.get(name).map(way => Text("Signing {name} out to {way}…"))
      }
    }

    bo.set_network(:ok)
    wait(20s)
    expect trip.handovers().sorted()
      == chosen.map((name, way) => Text("Bo signed {name} out to {way}")).sorted()
    expect not bo.is_visible(role(:alert)) and not bo.screen().contains("Signing")
  })
}

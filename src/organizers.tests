import test_tabs
import server/scenarios {
  TestClient, as_user, checkpoint, mail_relay_address, run_command, send_sigterm, start, wait,
}
import ./account { joined, post_join, signed_in }
import ./main { play }
import ./people { invited }
import ./pupils
import ./rolls
import ./team
import ./state { State }
import ./trips
import ./zoo { let_in, new_trip }

const refusal = "This account can't start a trip. To join one, ask its organizer for the link."

// A refusal has to be in those words, and save nothing.
fn starts_a_trip(client: TestClient) -> Bool {
  earlier = client.send(Server.trips.mine())
  _ = new_trip(client, "Farm") catch e {
    expect e.kind is :forbidden and e.message == refusal
    expect client.send(Server.trips.mine()) == earlier
    return false
  }

  true
}

test "only those whom the school allows can start a trip, but others can help to run one"
    with scenarios {
  play(() => {
    start(["ORGANIZERS=@school.example, Lead@Club.example"])
    (ann, other) = (joined("ann", "school.example"), joined("other", "club.example"))
    trip_id = new_trip(ann, "Zoo")
    expect starts_a_trip(joined("lead", "club.example")) and starts_a_trip(signed_in("admin"))
    expect not starts_a_trip(other)
    for domain in ["notschool.example", "sub.school.example", "school.example.org"] {
      expect not starts_a_trip(joined("mal", domain))
    }

    deputy = let_in(ann, trip_id, other)
    ann.send(Server.team.set_role(trip_id, deputy.id, :organizer))
    deputy.send(Server.pupils.add(trip_id, "Ava", deputy.id))
    deputy.send(Server.rolls.call(trip_id, 1, "Gate"))
    expect not starts_a_trip(other)
  })
}

test "a refusal shows in the form, until the account is made staff" with scenarios, test_tabs {
  play(() => {
    start(["ORGANIZERS=@school.example"])
    (clerk, id) = invited("clerk")
    tab = clerk.open_tab("/")
    tab.click("New trip")
    tab.type("Trip name", "Zoo")
    tab.type("Date", "2027-03-05")
    tab.click("Create trip")
    expect tab.is_visible(refusal)
    signed_in("admin").send(Server.people.set_role(id, :staff))
    expect starts_a_trip(signed_in("clerk"))
  })
}

fn joined_by_printed_code(name: Str) -> TestClient {
  since = checkpoint()
  _ = post_join(name, none)
  wait(20s)
  mail = since.log_lines().filter_map(line => line.strip_prefix("mail:   ").map(it => Text(it)))
  as_user(name).with_login(post_join(name, mail[0]))
}

test "with no setting, anyone starts trips only until mail is really sent" with scenarios {
  scenarios.run(main.main, settings: ["SMTP=log"], () => {
    ann = joined_by_printed_code("ann")
    trip_id = new_trip(ann, "Zoo")
    ann.send(Server.pupils.add(trip_id, "Ava", none))

    start([
      "SMTP={mail_relay_address("smtp")}",
      "MAIL_FROM=app@example.com",
      "SITE_URL=https://app.example",
    ])
    expect not starts_a_trip(ann)
    ann.send(Server.rolls.call(trip_id, 1, "Gate"))

    start(["ORGANIZERS=anyone"])
    expect starts_a_trip(ann)

    send_sigterm()
    ended = run_command("ORGANIZERS=school.example")
    expect ended.exit_code == 2 and ended.stderr.contains("school.example")
  })
}

// ## The setting

// Each of the others begins or ends like the first.
const domains: List<Text> = [
  "school.example", "notschool.example", "sub.school.example", "school.example.org",
]

const mailboxes: List<Text> = ["ann", "joann", "ann+trips", "school.example"]

type Pick = Int where 0 <= it <= 3

// With no mailbox, it's a whole domain.
data Entry { mailbox: Pick?, domain: Pick, is_capitals: Bool, is_padded: Bool }

fn Entry.written(self) -> Text {
  var text: Text = "{if @mailbox is some(at) { mailboxes[at] } else { "" }}@{domains[@domain]}"
  if @is_capitals { text = text.upper_ascii() }
  if @is_padded { " \t{text} " } else { text }
}

test "a list allows just its own addresses and domains, however they're written" (
  first: Entry,
  others: List<Entry>,
  is_mail_printed: Bool,
) {
  entries = others + [first]
  db = State { allow_list: parse(entries.map(it => it.written()).join(","), is_mail_printed) }
  for mailbox in 0..4 {
    for domain in 0..4 {
      address: Text = "{mailboxes[mailbox]}@{domains[domain]}"
      is_listed =
        entries.any(it => it.domain == domain and (it.mailbox is none or it.mailbox == mailbox))
      expect db.may_start_trips(0, address) == is_listed
      expect db.may_start_trips(0, address.upper_ascii()) == is_listed
    }
  }
}

test "an address that only looks like the school's isn't allowed" {
  db = State { allow_list: parse("@kings.example", is_mail_printed: false) }
  for address in ["mal@\u{212a}ings.example", "mal%evil.example@kings.example", ""] {
    expect not db.may_start_trips(0, address)
  }
}

test "a blank setting means anyone only while mail is printed" {
  (blank, nobody) = (each("", " \t"), AllowList.only([], []))
  expect parse(blank, is_mail_printed: true) == :anyone
  expect parse(blank, is_mail_printed: false) == nobody
  expect parse(",", is_mail_printed: true) == nobody
  expect parse(each("anyone", " Anyone "), is_mail_printed: false) == :anyone
}

test "a malformed entry is named, even among good ones" {
  entry = each(
    "school.example",
    "anyone",
    "@",
    "ann@",
    "@school",
    "@*.school.example",
    "@@school.example",
    "ann@school.example bo@school.example",
    "@school.example;@club.example",
  )

  expect parse("@club.example, {entry}, ann@club.example", is_mail_printed: true) fails e
    and "{e}".contains(entry)
}

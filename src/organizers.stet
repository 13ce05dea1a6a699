// Reads ORGANIZERS, the setting that says who may start trips. It's the word `anyone`, or a list
// such as `@school.example, lead@club.example`.
import email { Email }
import settings
import unicode
import server/rules
import ./mail_settings
import ./state { AllowList, database }

// Fails if an entry is malformed, with a message that names it.
pub fn from_settings() -> AllowList {
  parse(Env.get("ORGANIZERS") else "", is_mail_printed: mail_settings.only_prints_mail())
}

fn parse(setting: Str, is_mail_printed: Bool) -> AllowList {
  whole = unicode.trim(setting)
  if whole.equals_no_case_ascii("anyone") or (whole.is_empty() and is_mail_printed) {
    return :anyone
  }

  var addresses = List<Text>(), domains = List<Text>()
  for part in whole.split(',') {
    entry = unicode.trim(part)
    if entry.is_empty() { continue }
    if entry.starts_with("@") {
      domains.push((Email.read("someone{entry}") else fail malformed(entry)).domain)
    } else {
      addresses.push("{Email.read(entry) else fail malformed(entry)}")
    }
  }

  :only(addresses, domains)
}

fn malformed(entry: Str) -> settings.Invalid {
  settings.invalid("ORGANIZERS", "the entry {entry} is neither a whole address nor @ and a domain")
}

// `State.rules` can't read a setting, so each start puts this one where it can.
pub fn save(allow_list: AllowList) {
  database.change(rules.no_caller(), (db, tx) => {
    tx.allow_when_full()
    db.allow_list = allow_list
  })
}

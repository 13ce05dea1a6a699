// An organizer's link for chaperones, and the people who have used it to ask.
import avatar { Avatar }
import browser { window }
import icons { Icon }
import widgets/dialog
import widgets/toasts
import ../../src/invitations { Applicant }

pub view Inviting(trip_id: Str) {
  live queue = Server.invitations.queue(trip_id)

  <section class="stack">
    <hgroup>
      <h2>"Invite chaperones"</h2>
      <p>"Send them this link. They see no pupils until you let them in."</p>
    </hgroup>
    if @queue is some(queue) {
      <JoinLink trip_id={trip_id} code={queue.join_code}/>
      if queue.applicants.is_empty() { <p class="muted">"Nobody is waiting to be let in."</p> }
      <ul class="list applicants">
        for applicant in queue.applicants {
          <ApplicantRow trip_id={trip_id} applicant={applicant}/>
        }
      </ul>
    }
  </section>
}

view JoinLink(trip_id: Str, code: Str) {
  var origin = ""
  live link = "{@origin}/join/{code}"

  // The server draws the first screen, and doesn't know the address that the browser used.
  task find_origin { @origin = window.location.origin }

  fn copy_link() {
    if await Clipboard.write(@link) {
      toasts.show("Link copied", kind: :success)
    } else {
      toasts.show(
        "Your browser wouldn't copy it. Select the link and copy it yourself.",
        kind: :warning,
      )
    }
  }

  fn replace_link() {
    if await dialog.confirm(
      "Replace the link?",
      detail: "The old one will stop working.",
      accept: "Replace it",
    ) {
      await Server.invitations.replace_link(trip_id)
    }
  }

  <input aria-label="Link for chaperones" readonly value={@link}/>
  <div class="row">
    <button on.click={await copy_link()}><Icon name={icons.link}/>"Copy link"</button>
    <button class="ghost" on.click={await replace_link()}>"Replace link"</button>
  </div>
}

view ApplicantRow(trip_id: Str, applicant: Applicant) {
  <li>
    <Avatar name={applicant.name}/>
    <div><strong>{applicant.name}</strong><small>{applicant.email}</small></div>
    <span class="row">
      <button
        class="ghost"
        aria-label="Turn {applicant.name} away"
        on.click={await Server.invitations.turn_away(trip_id, applicant.id)}
      >
        "Turn away"
      </button>
      <button
        class="primary"
        aria-label="Let {applicant.name} in"
        on.click={await Server.invitations.let_in(trip_id, applicant.id)}
      >
        "Let in"
      </button>
    </span>
  </li>
}

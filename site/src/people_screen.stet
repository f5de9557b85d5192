// The lead's list of accounts. For anyone else the query is refused, and they get the error page.
import avatar { Avatar }
import ../../src/people { Contact, Person }
import ../../src/roles { Role }
import ./forms { Field }
import ./layout { Shell }
import ./name_forms { CorrectNameDialog, Corrections }

// This is outside the screen, so that the lead is still told if they leave it before the reply.
var withdrawn = List<Contact>()

view PeopleScreen() at "/people" in Shell {
  live everyone = await Server.people.list()
  var correcting: Text? = none  // whose name

  <title>"Team"</title>
  <hgroup>
    <h1>"Team"</h1>
    <p>"Surveyors add wall types and readings. Leads decide which count, and adopt the figures."</p>
  </hgroup>
  <ul class="list team">
    for person in @everyone {
      <PersonRow person={person} on.correct={@correcting = person.id}/>
    }
  </ul>
  if @everyone.first_where(it => it.id == @correcting) is some(person) {
    <CorrectNameDialog person={person} key={person.id} on.close={@correcting = none}/>
  }
  if not @withdrawn.is_empty() { <Withdrawn/> }
  <h2>"Invite someone"</h2>
  <form
    class="card short-form"
    on.submit={
      await Server.people.invite(form)
      form.reset()
    }
  >
    <Field label="Their name" name="name" required autocomplete="off"/>
    <Field label="Their email" name="email" type="email" required autocomplete="off"/>
    <label>
      "Their role"
      <select name="role">
        for role in Role.all key role {
          <option value={role}>{role.name}</option>
        }
      </select>
    </label>
    <p class="muted">"A lead can demote or disable any other lead, including you."</p>
    <button class="primary">"Invite"</button>
  </form>
}

// This stays until it's dismissed, since the lead may have several addresses to copy from it.
view Withdrawn() {
  <div id="withdrawn" class="alert warning stack" role="status" tabindex="-1">
    <strong>"These people's invitations were withdrawn"</strong>
    <ul>
      for i, invitee in @withdrawn key i { <li>"{invitee.name} ({invitee.email})"</li> }
    </ul>
    <p>"Their links no longer work. Invite again anyone who should still join."</p>
    <div class="row"><button on.click={@withdrawn.clear()}>"Dismiss"</button></div>
  </div>
}

fn report(invitees: [Contact]) {
  if invitees.is_empty() { return }
  @withdrawn.extend(invitees)
  Window.focus("withdrawn")
}

view PersonRow(person: Person, on.correct) {
  <li tabindex="-1">
    <Avatar name={person.name}/>
    <div>
      "{person.name} ({person.email})"
      <small>
        {person.role.name}
        if person.is_invited { ", invited" }
        if person.is_disabled { ", disabled" }
      </small>
      if person.inviter is some(inviter) {
        <small class="inviter">"Invited by {inviter.name} ({inviter.email})"</small>
      }
    </div>
    if not person.is_invited {
      <button aria-label="Correct name of {person.email}" on.click={on.correct()}>
        "Correct name"
      </button>
    }
    if person.may_change {
      for role in Role.all.filter(it => it != person.role) key role {
        <button
          aria-label="Make {person.email} {role.name}"
          on.click={report(await Server.people.set_role(person.id, role))}
        >
          "Make {role.name}"
        </button>
      }
      verb = if person.is_disabled { "Enable" } else { "Disable" }
      <button
        aria-label="{verb} {person.email}"
        on.click={report(await Server.people.set_disabled(person.id, not person.is_disabled))}
      >
        {verb}
      </button>
      if person.is_invited {
        <button
          aria-label="Delete {person.email}"
          on.click={await Server.people.withdraw(person.id)}
        >
          "Delete"
        </button>
      }
    }
    if not person.corrections.is_empty() { <Corrections oldest_first={person.corrections}/> }
  </li>
}

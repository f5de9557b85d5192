// The people in a scene. The settings in `play` add the first lead, who is `signed_in("Lena")`.
// Someone's address is their mailbox at example.com, and that's their name unless it's given.
import test_tabs { BrowserTab }
import server/scenarios {
  Checkpoint, TestClient, anonymous, as_user, becomes_true, checkpoint, last_as_reply,
}
import ../account
import ../entry { Reason }
import ../people { Person }
import ../reset
import ../roles { Role }
import ../state { UserName }

fn address_of(mailbox: Str) -> Text { "{mailbox.lower_ascii()}@example.com" }

// ## Signing in

pub fn signed_in(mailbox: Str) -> TestClient {
  signing_in = Server.account.sign_in(address_of(mailbox), "a-password")
  as_user(mailbox).with_login(anonymous().post_call(signing_in))
}

pub fn sign_in_by_form(tab: BrowserTab, mailbox: Str, password: Str) {
  tab.type("Email", address_of(mailbox))
  tab.type("Password", password)
  tab.click("Sign in")
}

// ## Joining

// Returns the code at the end of the link in the newest mail to them.
pub fn mailed_code(mailbox: Str, since: Checkpoint) -> Text {
  to_them: Text = "MAIL {address_of(mailbox)}"
  expect becomes_true(20s, () => not since.outgoing_calls(to_them).is_empty())
  line = copy last_as_reply(since.outgoing_calls(to_them)).body.lines()[0]
  Text(line.cut('#').1 else line)
}

// Returns the code in their link.
pub fn invite(lead: TestClient, name: Str, role: Role = :surveyor, mailbox: Str? = none) -> Text {
  since = checkpoint()
  lead.send(Server.people.invite(name, address_of(mailbox else name), role))
  mailed_code(mailbox else name, since)
}

// Tries to choose a password by the link.
pub fn link_works(code: Str) -> Bool {
  anonymous().send(Server.reset.set_password(code, "a-password")) catch e {
    expect e.code == "bad-link"
    return false
  }

  true
}

// Lena invites someone, who accepts and signs in.
pub fn joined(name: Str, role: Role = :surveyor, mailbox: Str? = none) -> TestClient {
  expect link_works(invite(signed_in("Lena"), name, role, mailbox))
  signed_in(mailbox else name)
}

// ## On Team

pub fn listed(lead: TestClient, name: Str) -> Person {
  everyone = lead.send(Server.people.list())
  everyone.first_where(it => it.name == name) else panic("not listed")
}

// Corrects a name from a view that's up to date.
pub fn correct_name(lead: TestClient, was: Str, name: UserName, reason: Reason = "Mistyped") {
  lead.send(Server.people.correct_name(listed(lead, was).viewed, name, reason))
}

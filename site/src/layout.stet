// The frame that the screens share.
import avatar { Avatar }
import icons { Icon }
import router
import widgets/toasts
import ../../src/account
import ./sign_in { SignInAgain }

// Goes around every screen, including the sign-in form.
pub view Layout(children: view()) {
  <title>"Wall Signal Loss Register"</title>
  if Server.session_ended { <SignInAgain/> }

  // An invisible screen keeps its typing and its scroll position.
  <div class.signed-out={Server.session_ended}>children()</div>

  // The last title wins, and the screen's may be private.
  if Server.session_ended { <title>"Sign in again"</title> }
}

// Goes around the screens that need an account.
pub view Shell(children: view()) in Layout {
  live me = await Server.account.me()
  live section = router.segments().first() else "buildings"

  // If this went on once the session had ended, it would repeat each refused query every 2 seconds.
  task live {
    run while not Server.session_ended

    await Server.follow_changes()
  }

  <div class="shell">
    <header>
      <a class="brand" href="/"><Icon name={icons.brick_wall}/>"Wall Loss Register"</a>
      <nav>
        <a href="/" aria-current={if @section == "buildings" { "page" }}>
          <Icon name={icons.building}/>"Buildings"
        </a>
        if @me.is_lead {
          <a href="/people" aria-current={if @section == "people" { "page" }}>
            <Icon name={icons.users}/>"Team"
          </a>
        }
        <a href="/account" aria-current={if @section == "account" { "page" }}>
          <Icon name={icons.key_round}/>"Account"
        </a>
      </nav>
      <div class="row">
        <Avatar name={@me.name}/>
        <span class="own-name wide-only">{@me.name}</span>
        <span class="badge wide-only">
          if @me.is_lead { "Lead" } else { "Surveyor" }
        </span>
        <button class="ghost small" on.click={Server.sign_out("/")}>"Sign out"</button>
      </div>
    </header>
    <main class="flow">children()</main>
    <toasts.ToastList/>
  </div>
}

pub view BackLink(children: view(), ...a) {
  <a class="back" ...><Icon name={icons.arrow_left}/>children()</a>
}

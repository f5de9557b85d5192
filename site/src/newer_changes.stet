// Tells someone who is filling in a form what has changed since they opened it.
import ../../src/history
import ../../src/state { Viewed }
import ../../src/subjects { Intent }
import ./line_views { Timeline }

// A form keeps the `viewed` that it opened with, though the screen behind it stays up to date. So
// the server refuses its save until the person has said that they've read the newer changes.
//
// `shown_version` is the version that the form's values come from. On a poor connection that can be
// behind this list, and the view mustn't pass it, or the save would put older values back.
pub view NewerChanges(edit viewed: Viewed, shown_version: Int, intent: Intent) {
  live newer = Server.history.newer(@viewed, intent)
  live newest_number = @newer?.last()?.stamp.number else 0
  live is_behind = shown_version < @newest_number

  task catch_up {
    run while @is_behind
    restart on @newest_number

    Server.refresh()
  }

  if @newer is some(found) and found.last() is some(newest) {
    <NewerNotice
      is_behind={@is_behind}
      on.read={(@viewed.version, @viewed.at) = (newest.stamp.number, newest.stamp.at)}
    >
      <Timeline oldest_first={found}/>
    </NewerNotice>
  }
}

pub view NewerNotice(is_behind: Bool = false, on.read, children: view()) {
  <div class="newer stack" role="alert">
    <strong>"This has changed since you opened it"</strong>
    children()
    <div class="row">
      <small>"What you've typed is kept, and can be saved once you've read this."</small>
      <button type="button" class="small end" disabled={is_behind} on.click={on.read()}>
        "I've read this"
      </button>
    </div>
  </div>
}

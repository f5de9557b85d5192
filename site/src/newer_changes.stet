// Tells someone who is filling in a form what has changed since they opened it.
import ../../src/history
import ../../src/state { Viewed }
import ../../src/subjects { Intent }
import ./line_views { Timeline }

// A form keeps the `viewed` that it opened with, though the screen behind it stays up to date. So
// the server refuses its save until the person has said that they've read the newer changes.
pub view NewerChanges(edit viewed: Viewed, intent: Intent) {
  live newer = Server.history.newer(@viewed, intent)

  if @newer is some(found) and found.last() is some(newest) {
    <div class="newer stack" role="alert">
      <strong>"This has changed since you opened it"</strong>
      <Timeline oldest_first={found}/>
      <div class="row">
        <small>"What you've typed is kept, and can be saved once you've read this."</small>
        <button type="button" class="small end" on.click={@viewed.version = newest.stamp.number}>
          "I've read this"
        </button>
      </div>
    </div>
  }
}

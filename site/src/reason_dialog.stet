// The form for a change that takes little more than a reason.
import ../../src/state { Viewed }
import ../../src/subjects { Intent }
import ./forms { Buttons, FormDialog, ReasonField }
import ./newer_changes { NewerChanges }

pub data Wording { title: Text, hint: Text, button: Text }

// `subject` is the number of the pair or design that it's about, and `children` go above the
// reason. The caller gives it `on.submit`. `NewerChanges` explains the rest.
pub view ReasonDialog(
  wording: Wording,
  subject: Int,
  edit viewed: Viewed,
  shown_version: Int,
  intent: Intent,
  on.close,
  children: view(),
  ...form,
) {
  <FormDialog title={wording.title} on.close={on.close()}>
    <form key={subject} ...>
      children()
      <ReasonField hint={wording.hint}/>
      <NewerChanges viewed={edit @viewed} shown_version={shown_version} intent={intent}/>
      <Buttons label={wording.button} on.cancel={on.close()}/>
    </form>
  </FormDialog>
}

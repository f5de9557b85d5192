// Correcting a person's name, and the corrections that it has had.
import locale
import ../../src/name_history { NameCorrection }
import ../../src/people { Person }
import ./forms { Buttons, Field, FormDialog, ReasonField }
import ./newer_changes { NewerNotice }

pub view CorrectNameDialog(person: Person, on.close) {
  var viewed = person.viewed

  // If a restored backup has lost what the form saw, reading on mustn't let it save.
  live unseen_count = @viewed.unseen_count(person.corrections.map(it => it.stamp.at)) else 0
  live newer = person.corrections[person.corrections.size - @unseen_count..]

  <FormDialog title="Correct {person.name}'s name" on.close={on.close()}>
    // allow(unchecked-edit): The server refuses the save if `viewed` is outdated.
    <form
      key={person.id}
      on.submit={
        await Server.people.correct_name(@viewed, form)
        on.close()
      }
    >
      <p>"It changes on their earlier work too. A past date keeps the name that they had then."</p>
      <Field label="Name" name="name" value={person.name} required autocomplete="off"/>
      <ReasonField hint="The earlier name stays on Team, beside this."/>
      if @unseen_count > 0 {
        <NewerNotice on.read={@viewed = person.viewed}>
          <Corrections oldest_first={@newer}/>
        </NewerNotice>
      }
      <Buttons label="Save correction" on.cancel={on.close()}/>
    </form>
  </FormDialog>
}

pub view Corrections(oldest_first: [NameCorrection]) {
  <ol class="corrections">
    for correction in oldest_first key correction.stamp.number {
      <li>
        <del>{correction.was}</del>
        " → "
        <ins>{correction.now}</ins>
        <q>{correction.reason}</q>
        <small class="muted">
          "Corrected by {correction.stamp.author.name}, {locale.date_time(correction.stamp.at)}"
        </small>
      </li>
    }
  </ol>
}

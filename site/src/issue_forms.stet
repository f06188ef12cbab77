// The forms that open a round and edit one.
import editing { Draft }
import widgets/dialog
import ../../share/round { Issue }
import ../../src/rounds
import ./layout { Field }

pub view NewRoundForm() {
  <form class="card" on.submit={_ = await Server.rounds.open(form)}>
    <h2>"Has the next issue been printed?"</h2>
    <div class="columns">
      <Field label="Name of the issue" name="title" placeholder="Spring issue, No. 48" required/>
      <Field label="Deliver by" name="due" type="date" required/>
    </div>
    <footer><button class="primary">"Open its round"</button></footer>
  </form>
}

pub view IssueEditor(id: Text, issue: Issue, on.close) {
  var draft = Draft.of(issue)

  <dialog.Dialog aria-label="Edit the round" on.close={on.close()}>
    <form
      edits={edit @draft}
      key={id}
      on.submit={
        await Server.rounds.change(id, form)
        on.close()
      }
    >
      <h2>"Edit the round"</h2>
      <Field label="Name of the issue" value={edit @draft.title} required/>
      <Field label="Deliver by" type="date" value={edit @draft.due} required/>
      <footer>
        <button type="button" on.click={on.close()}>"Cancel"</button>
        <button class="primary">"Save"</button>
      </footer>
    </form>
  </dialog.Dialog>
}

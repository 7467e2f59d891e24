// What a registrar is offered on giving someone a name that's taken.
import calls
import locale
import widgets/dialog
import ../../share/words { SavedName }
import ../../src/joins { Person, Proposal }

pub view JoinDialog(id: Text, name: SavedName, on.close) {
  live proposal = Server.joins.proposal(id, name)

  <dialog.Dialog aria-label="Join these two people" on.close={on.close()}>
    match @proposal {
      some(some(found)) => <JoinForm proposal={found} on.close={on.close()}/>
      some(none) => {
        <p>"Nobody else has that name any more. Look again."</p>
        <footer><button on.click={on.close()}>"Close"</button></footer>
      }
      none => <div class="skeleton"></div>
    }
  </dialog.Dialog>
}

view JoinForm(proposal: Proposal, on.close) {
  live decision = calls.deciding_on(proposal)

  <form
    class="join"
    on.submit={
      await Server.joins.join(@decision.seen)
      await on.close()
    }
  >
    <h2>"Are these the same person?"</h2>
    <p>"Another representative has that name. If they're one person, you can join them."</p>
    <ul class="list">
      <PersonRow person={proposal.renamed} fate="This name goes"/>
      <PersonRow person={proposal.kept} fate="This name stays"/>
    </ul>
    <p>
      "Joining them will flag "
      <strong>{proposal.minutes.with_noun("accepted minute", "accepted minutes")}</strong>
      " as counted twice. Accepted claims keep their minutes and amounts."
    </p>
    <p>"This can't be undone."</p>
    <footer>
      <button type="button" autofocus on.click={on.close()}>"Cancel"</button>
      <button class="danger">"Join them"</button>
    </footer>
  </form>
}

view PersonRow(person: Person, fate: Str) {
  <li>
    <div>
      <strong>{person.name}</strong>
      <small>
        if person.group_names.is_empty() {
          "On no group's list"
        } else {
          "Acts for {locale.list(person.group_names)}"
        }
      </small>
    </div>
    <span class="badge">{fate}</span>
  </li>
}

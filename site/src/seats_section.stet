// The accounts that act for a group, on that group's screen.
import widgets/dialog
import ../../src/people
import ../../src/seats { Seat }
import ./layout { Field }

pub view SeatsSection(group_id: Text, seats: [Seat], may_edit: Bool) {
  var is_adding = false

  <section>
    <header>
      <h2>"Accounts"</h2>
      if may_edit {
        <button class="small" on.click={@is_adding = true}>"Add an account"</button>
      }
    </header>
    <p class="muted">"These people see the group's claims, and hand them in."</p>
    if seats.is_empty() {
      <p class="empty">"Nobody can sign in for this group yet."</p>
    }
    <ul class="list seats" tabindex="-1">
      for seat in seats {
        <li tabindex="-1">
          <div>{seat.name}</div>
          if may_edit {
            <button
              class="ghost small"
              aria-label="Take {seat.name} out"
              on.click={await Server.seats.remove(group_id, seat.person_id)}
            >
              "Take out"
            </button>
          }
        </li>
      }
    </ul>
    if @is_adding {
      <AddDialog group_id={group_id} on.close={@is_adding = false}/>
    }
  </section>
}

view AddDialog(group_id: Text, on.close) {
  live everyone = Server.people.list()
  live waiting = (@everyone else []).filter(person => person.is_waiting)

  <dialog.Dialog aria-label="Add an account" on.close={on.close()}>
    <div class="stack">
      <h2>"Add an account"</h2>
      if not @waiting.is_empty() {
        <p class="muted">
          "These people have joined, and aren't in a group. Go by their address, since anyone can type a name."
        </p>
        <ul class="list">
          for person in @waiting {
            <li>
              <div>{person.name}<small>{person.email}</small></div>
              <button
                class="small"
                aria-label="Add {person.email}"
                on.click={
                  await Server.seats.add(group_id, person.id)
                  await on.close()
                }
              >
                "Add"
              </button>
            </li>
          }
        </ul>
        <h3>"Or invite someone new"</h3>
      }
      <form
        on.submit={
          await Server.people.invite_to_group(group_id, form)
          on.close()
        }
      >
        <Field label="Their name" name="name" required autocomplete="off"/>
        <Field label="Their email" name="email" type="email" required autocomplete="off"/>
        <footer>
          <button type="button" on.click={on.close()}>"Cancel"</button>
          <button class="primary">"Invite"</button>
        </footer>
      </form>
    </div>
  </dialog.Dialog>
}

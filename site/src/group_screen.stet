// One group. Its own people read this, and the registrar edits it.
import ../../src/account
import ../../src/groups
import ../../src/representatives
import ../../src/seats
import ./groups_screen { FundingDialog }
import ./layout { Shell }
import ./parts { BackLink, TopicList }
import ./roster_section { RosterSection }
import ./seats_section { SeatsSection }

view GroupScreen(id: Text) at "/groups/{id}" in Shell {
  live me = await Server.account.me()
  live group = await Server.groups.one(id)
  live roster = await Server.representatives.list(id)
  live accounts = await Server.seats.list(id)
  var is_changing = false

  <title>{@group.details.name}</title>
  if @me.is_registrar { <BackLink href="/groups">"Groups"</BackLink> }
  <header>
    <h1>{@group.details.name}</h1>
    if @me.is_registrar {
      <button on.click={@is_changing = true}>"Change name or funding"</button>
    }
  </header>
  if @is_changing {
    <FundingDialog group={@group} on.close={@is_changing = false}/>
  }
  <section>
    <h2>"Funded for"</h2>
    <TopicList topics={@group.topics}/>
  </section>
  <div class="columns">
    <RosterSection group_id={id} roster={@roster} may_edit={@me.is_registrar}/>
    <SeatsSection group_id={id} seats={@accounts} may_edit={@me.is_registrar}/>
  </div>
}

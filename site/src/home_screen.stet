// The first screen, which depends on who is looking.
import ../../src/account
import ../../src/ledger
import ../../src/payments
import ../../src/terms
import ./group_overview { GroupOverview }
import ./layout { Shell }
import ./registrar_overview { RegistrarOverview }

view HomeScreen() at "/" in Shell {
  live me = await Server.account.me()
  live current = await Server.terms.current()
  live book = await Server.ledger.list()
  live money = await Server.payments.list()

  <title>"Overview"</title>
  if @me.is_registrar {
    <RegistrarOverview hearing={@current.title} book={@book} money={@money}/>
  } else if @me.group_id is some(group_id) {
    <GroupOverview key={group_id} hearing={@current.title} book={@book} money={@money}/>
  } else {
    <header><hgroup><h1>"Welcome, {@me.name}"</h1><p>{@current.title}</p></hgroup></header>
    <div class="empty">
      <p>
        "You aren't in a group yet. Tell the registrar which group you act for, and the email address that you joined with."
      </p>
      <p>
        "Meanwhile, you can read "
        <a href="/timetable">"the timetable"</a>
        " and "
        <a href="/hearing">"what counts"</a> "."
      </p>
    </div>
  }
}

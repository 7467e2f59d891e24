// What can be done to a claim. The server says which of these to offer.
import calls
import icons { Icon }
import router
import widgets/dialog
import widgets/toasts
import ../../share/clock { length_text }
import ../../src/claims
import ../../src/decisions
import ../../src/statements { Statement }
import ./note_dialog { NoteDialog, NoteField }
import ./parts { money_text }

pub view GroupButtons(statement: Statement) {
  live id = statement.offer.version.id
  live decision = calls.deciding_on(statement.offer.version)
  live verb = if statement.status is :draft { "Discard" } else { "Withdraw" }

  if statement.actions.has(:give_up) {
    <button
      class="ghost"
      on.click={
        if await dialog.confirm(
          "{@verb} claim {@id.number}?",
          "This can't be undone.",
          accept: "{@verb} it",
          is_destructive: true,
        ) {
          await Server.claims.give_up(@decision.seen)
          router.push("/claims")
        }
      }
    >
      {@verb}
    </button>
  }
  if statement.actions.has(:revise) {
    <a class="button" href="/claims/{@id.group_id}/{@id.number}/edit">
      <Icon name={icons.pencil}/>"Edit"
    </a>
  }
  if statement.actions.has(:take_back) {
    <button on.click={await Server.claims.take_back(@decision.seen)}>"Take back to edit"</button>
  }
  if statement.actions.has(:hand_in) {
    <button
      class="primary"
      on.click={
        await Server.claims.hand_in(@decision.seen)
        toasts.show("The claim is now with the registrar.", kind: :success)
      }
    >
      <Icon name={icons.send}/>"Hand in"
    </button>
  }
}

pub view RegistrarButtons(statement: Statement) {
  live accepting = calls.deciding_on(statement.offer)
  live returning = calls.deciding_on(statement.offer.version)
  live amount = money_text(statement.figures.amount, statement.currency)
  var is_returning = false

  if statement.actions.has(:send_back) {
    <button on.click={@is_returning = true}><Icon name={icons.undo_2}/>"Return"</button>
    if @is_returning {
      <NoteDialog
        label="Return this claim"
        heading="Return this claim"
        accept="Return claim"
        on.submit={
          await Server.decisions.send_back(@returning.seen, form)
          @is_returning = false
        }
        on.close={@is_returning = false}
      >
        <NoteField label="What should the group change?" name="reason"/>
      </NoteDialog>
    }
  }
  if statement.actions.has(:accept) {
    <button
      class="primary"
      disabled={statement.figures.minutes == 0}
      on.click={
        question = "Accept {length_text(statement.figures.minutes)} for {@amount}?"
        if await dialog.confirm(
          question,
          "An accepted claim can't be changed.",
          accept: "Accept claim",
        ) {
          await Server.decisions.accept(@accepting.seen)
        }
      }
    >
      <Icon name={icons.check}/>"Accept"
    </button>
  }
}

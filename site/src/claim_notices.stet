// What someone should know before they act on a claim.
import locale
import ../../src/statements { Overlap, Statement }
import ./parts { claim_link }

pub view Notices(statement: Statement, is_registrar: Bool) {
  <ReturnNotice statement={statement}/>
  if is_registrar and statement.status is :handed_in {
    if not statement.actions.has(:accept) {
      <p class="alert">"You worked on this claim, so another registrar has to decide it."</p>
    } else if statement.figures.minutes == 0 {
      <p class="alert">"None of its minutes are eligible, so this claim can't be accepted."</p>
    }
  }
  for other in statement.overlaps key (other.id.group_id, other.id.number) {
    <OverlapNotice other={other}/>
  }
  if statement.status is not :accepted {
    for person in statement.attendees if not person.is_listed {
      <p class="alert">"{person.name} is no longer one of this group's representatives."</p>
    }
  }
}

pub view ReturnNotice(statement: Statement) {
  if statement.status is :returned and statement.last_return is some(line) {
    <div class="alert warning">
      <div>
        <strong>"{line.by} returned this claim"</strong><blockquote>{line.comment}</blockquote>
      </div>
    </div>
  }
}

view OverlapNotice(other: Overlap) {
  <div class="alert overlap">
    <div>
      <a href={claim_link(other.id)}>"Claim {other.id.number} of {other.group_name}"</a>
      " ({other.status.label.lower_ascii()}) also has {locale.list(other.names)} for some of this time. "
      "A minute counts only on the first claim that's accepted for it, unless it's deducted there."
    </div>
  </div>
}

// Claims in brief: their totals, and a short list of them.
import ../../share/clock { length_text }
import ../../share/money { Currency }
import ../../src/ledger { Ledger, Line }
import ./parts { FlagBadge, StatusBadge, claim_label, claim_link, money_text, short_day }

// Estimates aren't added up, since two claims that are waiting may share minutes.
pub view Standing(book: Ledger) {
  live accepted = book.lines.filter(line => line.status is :accepted)
  live minutes = @accepted.sum(line => line.minutes)

  <dl class="stats">
    <div>
      <dt>"Awaiting a decision"</dt><dd>"{book.lines.count(it => it.status is :handed_in)}"</dd>
    </div>
    <div><dt>"Returned"</dt><dd>"{book.lines.count(it => it.status is :returned)}"</dd></div>
    <div><dt>"Flagged"</dt><dd>"{book.lines.count(it => it.flag == :open)}"</dd></div>
    <div>
      <dt>"Accepted"</dt>
      <dd>{money_text(@accepted.sum(line => line.amount), book.currency)}</dd>
      <dd>"{length_text(@minutes)} on {@accepted.size.with_noun("claim", "claims")}"</dd>
    </div>
  </dl>
}

pub view ClaimList(lines: [Line], currency: Currency, names_group: Bool = false, ...ul) {
  <ul class="list" ...>
    for line in lines key (line.id.group_id, line.id.number) {
      <li>
        <div>
          <a href={claim_link(line.id)}>
            if names_group {
              {claim_label(line.group_name, line.id)}
            } else {
              "Claim {line.id.number}"
            }
          </a>
          <small>"{short_day(line.date)} · {line.names.join(", ")}"</small>
        </div>
        if line.flag is not none {
          <FlagBadge flag={line.flag}/>
        } else {
          <StatusBadge status={line.status}/>
        }
        <div class="figure">
          <span>{money_text(line.amount, currency)}</span>
          <small>{length_text(line.minutes)}</small>
        </div>
      </li>
    }
  </ul>
}

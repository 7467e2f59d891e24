#!/usr/bin/env node
// With hundreds of claims from 30 groups handed in for one day, listing them and accepting them all
// each have to take under two seconds, even if the day has many sittings.
import assert from "node:assert/strict";
import { acceptedCount, confirm, fillDay, setUpHearing, shortSittings } from "./support/days.mjs";
import { admin, server } from "./support/server.mjs";

const limitMs = 2000;

// `minutes` and `amount` are what each claim is due.
const days = [
  { date: "2026-03-02", sittings: [["09:00", "11:00"]], claimCount: 200, minutes: 360, amount: 300 },
  { date: "2026-03-09", sittings: shortSittings(40), claimCount: 200, minutes: 1434, amount: 1195 },
  { date: "2026-03-16", sittings: shortSittings(24), claimCount: 300, minutes: 858, amount: 715 },
];

function minutesOf(offer) {
  const stretches = offer.tallies.flatMap((it) => it.stretches);
  const counted = stretches.filter((it) => ["heard", "wait"].includes(it.mark));
  return counted.reduce((sum, { span }) => sum + span.to - span.from, 0);
}

// On a day of short sittings, this turns one heard minute into a wait, and changes no amount.
async function shortenFirstSitting(registrar, date) {
  const { id, entry } = (await registrar("timetable/day", { date })).sittings[0];
  const change = { was: entry, now: { ...entry, to: "09:09" } };
  await registrar("timetable/correct", { date, id, change, reason: "It ended early." });
}

try {
  const hearing = await setUpHearing();
  const registrar = await admin(limitMs);
  for (const day of days) {
    const { date, claimCount, minutes, amount } = day;
    const ids = await fillDay(hearing, day);
    if (day.sittings.length > 1) {
      const stale = await registrar("batches/list", { date });
      await shortenFirstSitting(registrar, date);
      await assert.rejects(confirm(registrar, date, stale.lines), /Look again/);
      assert.equal(await acceptedCount(registrar, date), 0);
    }

    const { lines, total } = await registrar("batches/list", { date });
    assert.deepEqual(
      lines.map(({ offer }) => [offer.version.id, minutesOf(offer), offer.amount]),
      ids.map((id) => [id, minutes, amount]),
    );
    assert.equal(total, claimCount * amount);
    const receipt = await confirm(registrar, date, lines);
    assert.deepEqual(receipt, { accepted: claimCount, total, currency: "usd", waiting: 0 });
    assert.equal(await acceptedCount(registrar, date), claimCount);
  }
} finally {
  server.kill();
}

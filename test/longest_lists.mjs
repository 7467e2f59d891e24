#!/usr/bin/env node
// A list can be long for several reasons. Whichever it is, the longest that README.md allows has to
// be accepted in full, and one that has a claim more has to be refused as too large, with none
// accepted. What's left of that one then has to go through, beside all that's accepted by then.
import assert from "node:assert/strict";
import {
  acceptSingly, acceptedCount, clock, confirm, fillDay, setUpHearing, shortSittings,
} from "./support/days.mjs";
import { admin, server } from "./support/server.mjs";

const maxBytes = 8_000_000;
const limitMs = 10_000; // Each takes a second or two. The server gives up after ten.

const everyOtherMinute = Array.from({ length: 240 }, (_, i) => {
  return [clock(540 + i * 2), clock(541 + i * 2)];
});

const note = "\u0001".repeat(1000); // Each of these takes six bytes to send.
const days = [
  { date: "2026-03-02", sittings: shortSittings(40), claimCount: 700 },
  { date: "2026-03-03", sittings: shortSittings(40), claimCount: 22, peopleEach: 100 },
  { date: "2026-03-04", sittings: everyOtherMinute, claimCount: 125 },
  { date: "2026-03-05", sittings: shortSittings(1), claimCount: 1300, peopleEach: 1, note },
];

// How many of these lines one confirmation can have.
function countThatFits(date, lines) {
  let size = JSON.stringify({ date, seen: [] }).length - 1;
  return lines.findIndex((it) => (size += JSON.stringify(it.offer).length + 1) > maxBytes);
}

try {
  const hearing = await setUpHearing();
  const registrar = await admin(limitMs);
  for (const day of days) {
    const { date, claimCount } = day;
    await fillDay(hearing, day);
    const { lines } = await registrar("batches/list", { date });
    const count = countThatFits(date, lines);
    assert.ok(count > 0, `the list for ${date} has to be over the limit`);
    await assert.rejects(confirm(registrar, date, lines.slice(0, count + 1)), /gave 413/);
    assert.equal(await acceptedCount(registrar, date), 0);
    assert.equal((await confirm(registrar, date, lines.slice(0, count))).accepted, count);
    const rest = await registrar("batches/list", { date });
    assert.equal((await confirm(registrar, date, rest.lines)).waiting, 0);
    assert.equal(await acceptedCount(registrar, date), claimCount);
  }

  // One that's far too long isn't even shown. Each of its claims is longer than other calls may be,
  // and has to go through singly.
  const date = "2026-03-06";
  const day = { date, sittings: everyOtherMinute, claimCount: 5, peopleEach: 100 };
  const ids = await fillDay(hearing, day);
  await assert.rejects(registrar("batches/list", { date }), /This list is too long/);
  for (const id of ids.slice(0, 2)) await acceptSingly(registrar, id);

  const { lines } = await registrar("batches/list", { date });
  assert.equal((await confirm(registrar, date, lines)).accepted, 3);
} finally {
  server.kill();
}

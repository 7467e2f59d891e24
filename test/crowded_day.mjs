#!/usr/bin/env node
// One group makes thousands of the largest claims for one day. The built server still has to answer
// everyone, since the registrar's first screen is where they'd go to deal with it.
import { acceptSingly, clock, confirm, handIn } from "./support/days.mjs";
import { admin, invitedAnn, server } from "./support/server.mjs";

const claimCount = 3000;
const limitMs = 10_000; // It takes under a second, and half a minute if each claim reads the rest.
const date = "2026-03-02";

function expectSize(lines, size) {
  if (lines.length !== size) throw new Error(`there are ${lines.length} claims, and not ${size}`);
}

try {
  const registrar = await admin(limitMs);
  const topic_id = await registrar("topics/add", { name: "Water" });
  await registrar("timetable/record", { date, entry: { topic_id, from: "09:00", to: "17:00" } });
  const details = { name: "River Keepers", topic_ids: [topic_id] };
  const group_id = await registrar("groups/add", { details });
  const representative_id = await registrar("representatives/add", { group_id, name: "Rosa" });
  const ann = await invitedAnn(registrar, group_id, limitMs);

  const line = { representative_id, arrived: "09:00", left: "10:00" };
  const sheet = { attendance: Array.from({ length: 100 }, (_, id) => ({ id, ...line })), note: "" };
  for (let i = 0; i < claimCount; i++) await handIn(ann, date, sheet);

  // Everything that reads or decides claims has to keep to the limit, for either of them.
  const id = { group_id, number: 1 };
  await acceptSingly(registrar, id);
  await registrar("groups/change", {
    id: group_id,
    change: { was: details, now: { ...details, topic_ids: [] } },
  });

  for (const reader of [registrar, ann]) {
    expectSize((await reader("ledger/on_day", { date })).lines, claimCount);
    expectSize((await reader("ledger/list")).lines, claimCount);
    await reader("statements/one", { id: { group_id, number: claimCount } });
    await reader("payments/list");
  }

  await ann("worksheets/for_day", { date });
  const { flag } = await registrar("statements/one", { id });
  await registrar("flags/review", { seen: flag, note: "Noted." });
  const reviewed = (await registrar("statements/one", { id })).flag;
  await registrar("flags/deduct", { seen: reviewed, note: "It wasn't funded." });
  await registrar("payments/make_run", { seen: (await registrar("payments/list")).outlines });

  // A join reads every claim too.
  const kept_id = await registrar("representatives/add", { group_id, name: "Roza" });
  const seen = await registrar("joins/proposal", { id: representative_id, name: "Roza" });
  await registrar("joins/join", { seen });
  const { lines } = await registrar("ledger/list");
  expectSize(lines.filter((it) => it.names[0] === "Roza"), claimCount);

  // Among them are 200 that can be accepted together, for a minute each.
  await registrar("groups/change", {
    id: group_id,
    change: { was: { ...details, topic_ids: [] }, now: details },
  });
  for (let minute = 600; minute < 800; minute++) {
    const attendance = [
      { id: 0, representative_id: kept_id, arrived: clock(minute), left: clock(minute + 1) },
    ];
    await handIn(ann, date, { attendance, note: "" });
  }

  // The deduction has freed 09:00–10:00, so one of the thousands is accepted too.
  const batch = await registrar("batches/list", { date });
  expectSize(batch.lines, 201);
  expectSize(batch.left_out, claimCount - 2);
  await confirm(registrar, date, batch.lines);
} finally {
  server.kill();
}

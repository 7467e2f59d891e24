#!/usr/bin/env node
// With 2,000 accepted claims from 30 groups, showing the next run and making it each have to take
// under two seconds.
import assert from "node:assert/strict";
import { admin, invitedAnn, server } from "./support/server.mjs";

const [claimCount, groupCount, limitMs] = [2000, 30, 2000];
const dayOf = (i) => new Date(Date.UTC(2026, 0, 1 + i)).toISOString().slice(0, 10);
const sum = (amounts) => amounts.reduce((total, it) => total + it, 0);

try {
  // Setting up has no limit of its own, since other scripts share the machine.
  const registrar = await admin(60_000);
  const topic_id = await registrar("topics/add", { name: "Water" });
  const dayCount = Math.ceil(claimCount / groupCount);
  for (let day = 0; day < dayCount; day++) {
    for (const [from, to] of [["09:00", "12:00"], ["12:10", "17:00"]]) {
      await registrar("timetable/record", { date: dayOf(day), entry: { topic_id, from, to } });
    }
  }

  // Ann writes every claim, and moves from group to group.
  let ann, person_id;
  for (let group = 0; group < groupCount; group++) {
    const details = { name: `Group ${group}`, topic_ids: [topic_id] };
    const group_id = await registrar("groups/add", { details });
    if (ann) await registrar("seats/add", { group_id, person_id });
    ann ??= await invitedAnn(registrar, group_id, 60_000);
    person_id ??= (await registrar("seats/list", { group_id }))[0].person_id;

    const attendance = [];
    for (const id of [0, 1, 2]) {
      const name = `Person ${group}.${id}`;
      const representative_id = await registrar("representatives/add", { group_id, name });
      attendance.push({ id, representative_id, arrived: "09:00", left: "17:00" });
    }

    const sheet = { attendance, note: "" };
    for (let day = 0; day * groupCount + group < claimCount; day++) {
      const id = await ann("claims/start", { date: dayOf(day), sheet });
      await ann("claims/hand_in", { seen: { id, step_count: 0, sheet } });
      const { offer } = await registrar("statements/one", { id });
      await registrar("decisions/accept", { seen: offer });
    }

    await registrar("seats/remove", { group_id, person_id });
  }

  // This is the slowest case: every minute of every claim has to be checked, and none is flagged.
  const was = await registrar("terms/current");
  await registrar("terms/change", { change: { was, now: { ...was, wait_limit: 20 } } });

  const timed = await admin(limitMs);
  const { outlines } = await timed("payments/list");
  assert.equal(sum(outlines.map((it) => it.waiting.length)), claimCount);
  const number = await timed("payments/make_run", { seen: outlines });
  const { parts } = await timed("payments/run", { number });
  assert.equal(parts.length, groupCount);
  assert.equal(sum(parts.map((it) => it.total)), claimCount * 1200);
  assert.deepEqual((await timed("payments/list")).outlines, []);
} finally {
  server.kill();
}

#!/usr/bin/env node
// With 200 claims from 30 groups handed in for one day, listing them and accepting them all each
// have to take under two seconds.
import assert from "node:assert/strict";
import { admin, invitedAnn, server } from "./support/server.mjs";

const [claimCount, groupCount, limitMs] = [200, 30, 2000];
const date = "2026-03-02";

try {
  // Setting up has no limit of its own, since other scripts share the machine.
  const registrar = await admin(60_000);
  const topic_id = await registrar("topics/add", { name: "Water" });
  await registrar("timetable/record", { date, entry: { topic_id, from: "09:00", to: "11:00" } });

  // Ann writes every claim, and moves from group to group.
  let ann, person_id;
  const ids = [];
  for (let group = 0; group < groupCount; group++) {
    const details = { name: `Group ${group}`, topic_ids: [topic_id] };
    const group_id = await registrar("groups/add", { details });
    if (ann) await registrar("seats/add", { group_id, person_id });
    ann ??= await invitedAnn(registrar, group_id, 60_000);
    person_id ??= (await registrar("seats/list", { group_id }))[0].person_id;

    for (let claim = group; claim < claimCount; claim += groupCount) {
      const attendance = [];
      for (const id of [0, 1, 2]) {
        const name = `Person ${claim}.${id}`;
        const representative_id = await registrar("representatives/add", { group_id, name });
        attendance.push({ id, representative_id, arrived: "09:00", left: "11:00" });
      }

      const sheet = { attendance, note: "" };
      const id = await ann("claims/start", { date, sheet });
      await ann("claims/hand_in", { seen: { id, step_count: 0, sheet } });
      ids.push(id);
    }

    await registrar("seats/remove", { group_id, person_id });
  }

  const timed = await admin(limitMs);
  const { lines, total } = await timed("batches/list", { date });
  assert.deepEqual(lines.map((it) => it.offer.version.id), ids);
  assert.equal(total, 60_000);
  const receipt = await timed("batches/accept", { date, seen: lines.map((it) => it.offer) });
  assert.deepEqual(receipt, { accepted: claimCount, total: 60_000, currency: "usd", waiting: 0 });
  const book = await timed("ledger/on_day", { date });
  assert.equal(book.lines.filter((it) => it.status === "accepted").length, claimCount);
} finally {
  server.kill();
}

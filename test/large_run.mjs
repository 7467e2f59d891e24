#!/usr/bin/env node
// With 2,000 accepted claims from 30 groups, showing the next run and making it each have to take
// under two seconds.
import assert from "node:assert/strict";
import {
  acceptSingly, addAttendees, groupCount, handIn, recordDay, setUpHearing,
} from "./support/days.mjs";
import { admin, server } from "./support/server.mjs";

const [claimCount, limitMs] = [2000, 2000];
const dayOf = (i) => new Date(Date.UTC(2026, 0, 1 + i)).toISOString().slice(0, 10);
const sum = (amounts) => amounts.reduce((total, it) => total + it, 0);

try {
  const hearing = await setUpHearing();
  const { registrar, ann } = hearing;
  for (let day = 0; day * groupCount < claimCount; day++) {
    await recordDay(hearing, dayOf(day), [["09:00", "12:00"], ["12:10", "17:00"]]);
  }

  await hearing.forEachGroup(async (group, group_id) => {
    const attendance = await addAttendees(registrar, group_id, 3, (id) => `Person ${group}.${id}`);
    for (let day = 0; day * groupCount + group < claimCount; day++) {
      await acceptSingly(registrar, await handIn(ann, dayOf(day), { attendance, note: "" }));
    }
  });

  // This is the slowest case: every minute of every claim has to be checked, and none is flagged.
  const was = await registrar("terms/current");
  await registrar("terms/change", { change: { was, now: { ...was, wait_limit: 20 } } });

  const timed = await admin(limitMs);
  const { outlines } = await timed("payments/list");
  assert.equal(sum(outlines.map((it) => it.waiting.length)), claimCount);
  const number = await timed("payments/make_run", { seen: outlines });
  const { parts } = await timed("payments/run", { number });
  assert.equal(parts.length, groupCount);
  assert.equal(sum(parts.map((it) => it.total)), claimCount * 1200);
  assert.deepEqual((await timed("payments/list")).outlines, []);
} finally {
  server.kill();
}

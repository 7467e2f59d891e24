// Fills hearing days with claims, on the server that server.mjs starts.
import { admin, invitedAnn } from "./server.mjs";

export const groupCount = 30;
const setUpMs = 60_000; // Setting up has no limit of its own, since other scripts share the machine.

export function clock(minute) {
  return [Math.floor(minute / 60), minute % 60].map((it) => `${it}`.padStart(2, "0")).join(":");
}

// Sittings of ten minutes, one every twelve minutes from 09:00.
export function shortSittings(count) {
  return Array.from({ length: count }, (_, i) => [clock(540 + i * 12), clock(550 + i * 12)]);
}

// Adds thirty groups, which are all funded for Water. Ann writes every claim, so `forEachGroup`
// moves her from group to group.
export async function setUpHearing() {
  const registrar = await admin(setUpMs);
  const topic_id = await registrar("topics/add", { name: "Water" });
  const groupIds = [];
  for (let group = 0; group < groupCount; group++) {
    const details = { name: `Group ${group}`, topic_ids: [topic_id] };
    groupIds.push(await registrar("groups/add", { details }));
  }

  const ann = await invitedAnn(registrar, groupIds[0], setUpMs);
  const { person_id } = (await registrar("seats/list", { group_id: groupIds[0] }))[0];
  await registrar("seats/remove", { group_id: groupIds[0], person_id });

  async function forEachGroup(act) {
    for (const [group, group_id] of groupIds.entries()) {
      await registrar("seats/add", { group_id, person_id });
      await act(group, group_id);
      await registrar("seats/remove", { group_id, person_id });
    }
  }

  return { registrar, ann, topic_id, forEachGroup };
}

export async function recordDay({ registrar, topic_id }, date, sittings) {
  for (const [from, to] of sittings) {
    await registrar("timetable/record", { date, entry: { topic_id, from, to } });
  }
}

// Adds `count` people to the group, and gives a line for each from 09:00 to 17:00.
export async function addAttendees(registrar, group_id, count, nameOf) {
  const attendance = [];
  for (let id = 0; id < count; id++) {
    const name = nameOf(id);
    const representative_id = await registrar("representatives/add", { group_id, name });
    attendance.push({ id, representative_id, arrived: "09:00", left: "17:00" });
  }

  return attendance;
}

// Each claim has its own people. Gives the claims' ids, as they were handed in.
export async function fillDay(hearing, { date, sittings, claimCount, peopleEach = 3, note = "" }) {
  await recordDay(hearing, date, sittings);
  const ids = [];
  await hearing.forEachGroup(async (group, group_id) => {
    for (let claim = group; claim < claimCount; claim += groupCount) {
      const nameOf = (id) => `Person ${claim}.${id} on ${date}`;
      const attendance = await addAttendees(hearing.registrar, group_id, peopleEach, nameOf);
      ids.push(await handIn(hearing.ann, date, { attendance, note }));
    }
  });

  return ids;
}

export async function handIn(client, date, sheet) {
  const id = await client("claims/start", { date, sheet });
  await client("claims/hand_in", { seen: { id, step_count: 0, sheet } });
  return id;
}

export async function acceptSingly(registrar, id) {
  await registrar("decisions/accept", { seen: (await registrar("statements/one", { id })).offer });
}

// Confirms these lines of a list, as the page does.
export function confirm(registrar, date, lines) {
  return registrar("batches/accept", { date, seen: lines.map((it) => it.offer) });
}

export async function acceptedCount(registrar, date) {
  const book = await registrar("ledger/on_day", { date });
  return book.lines.filter((it) => it.status === "accepted").length;
}

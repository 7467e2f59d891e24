// Fills hearing days with claims, on the server that server.mjs starts.
import { admin, invitedAnn } from "./server.mjs";

const groupCount = 30;
const setUpMs = 60_000; // Setting up has no limit of its own, since other scripts share the machine.

export function clock(minute) {
  return [Math.floor(minute / 60), minute % 60].map((it) => `${it}`.padStart(2, "0")).join(":");
}

// Sittings of ten minutes, one every twelve minutes from 09:00.
export function shortSittings(count) {
  return Array.from({ length: count }, (_, i) => [clock(540 + i * 12), clock(550 + i * 12)]);
}

// Adds the groups, which are all funded for Water, and gives a function that fills one day.
export async function setUpHearing() {
  const registrar = await admin(setUpMs);
  const topic_id = await registrar("topics/add", { name: "Water" });
  const groupIds = [];
  for (let group = 0; group < groupCount; group++) {
    const details = { name: `Group ${group}`, topic_ids: [topic_id] };
    groupIds.push(await registrar("groups/add", { details }));
  }

  // Ann writes every claim, and moves from group to group.
  const ann = await invitedAnn(registrar, groupIds[0], setUpMs);
  const { person_id } = (await registrar("seats/list", { group_id: groupIds[0] }))[0];
  await registrar("seats/remove", { group_id: groupIds[0], person_id });

  // Each claim has its own people, from 09:00 to 17:00. Gives their ids, as they were handed in.
  return async ({ date, sittings, claimCount, peopleEach = 3, note = "" }) => {
    for (const [from, to] of sittings) {
      await registrar("timetable/record", { date, entry: { topic_id, from, to } });
    }

    const ids = [];
    for (const [group, group_id] of groupIds.entries()) {
      await registrar("seats/add", { group_id, person_id });
      for (let claim = group; claim < claimCount; claim += groupCount) {
        const attendance = [];
        for (let id = 0; id < peopleEach; id++) {
          const name = `Person ${claim}.${id} on ${date}`;
          const representative_id = await registrar("representatives/add", { group_id, name });
          attendance.push({ id, representative_id, arrived: "09:00", left: "17:00" });
        }

        const sheet = { attendance, note };
        const id = await ann("claims/start", { date, sheet });
        await ann("claims/hand_in", { seen: { id, step_count: 0, sheet } });
        ids.push(id);
      }

      await registrar("seats/remove", { group_id, person_id });
    }

    return ids;
  };
}

// Confirms these lines of a list, as the page does.
export function confirm(registrar, date, lines) {
  return registrar("batches/accept", { date, seen: lines.map((it) => it.offer) });
}

export async function acceptedCount(registrar, date) {
  const book = await registrar("ledger/on_day", { date });
  return book.lines.filter((it) => it.status === "accepted").length;
}

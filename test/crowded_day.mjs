#!/usr/bin/env node
// One group makes thousands of the largest claims for one day. The built server still has to answer
// everyone, since the registrar's first screen is where they'd go to deal with it.
import { spawn } from "node:child_process";
import { randomUUID } from "node:crypto";
import { setTimeout as sleep } from "node:timers/promises";

const claimCount = 3000;
const limitMs = 10_000; // It takes under a second, and half a minute if each claim reads the rest.
const [date, password] = ["2026-03-02", "a long password"];
const { PROGRAM, URL: site } = process.env;

const settings = { ADMIN_EMAIL: "admin@example.com", ADMIN_PASSWORD: password, SMTP: "log" };
const server = spawn(PROGRAM, { env: { ...process.env, ...settings }, timeout: 300_000 });
let log = "";
for (const stream of [server.stdout, server.stderr]) stream.on("data", (text) => (log += text));

async function waitFor(what, find) {
  for (let tries = 0; tries < 300; tries++) {
    const found = await find();
    if (found) return found;
    await sleep(100);
  }

  throw new Error(`${what} never came:\n${log}`);
}

// Gives a function that calls an export, and keeps the session's cookie.
function newClient() {
  let cookie = "";
  return async (name, args = {}) => {
    const began = Date.now();
    const reply = await fetch(`${site}/_calls/${name}`, {
      method: "POST",
      headers: { "content-type": "application/json", "idempotency-key": randomUUID(), cookie },
      body: JSON.stringify(args),
    });

    const [body, ms] = [await reply.text(), Date.now() - began];
    if (!reply.ok || ms > limitMs) throw new Error(`${name} gave ${reply.status} after ${ms} ms`);
    cookie = reply.headers.getSetCookie().map((it) => it.split(";")[0]).join("; ") || cookie;
    return JSON.parse(body || "null");
  };
}

async function signedIn(email) {
  const client = newClient();
  await client("account/sign_in", { email, password });
  return client;
}

function expectSize(lines, size) {
  if (lines.length !== size) throw new Error(`there are ${lines.length} claims, and not ${size}`);
}

try {
  await waitFor("the server", () => fetch(`${site}/healthz`).catch(() => false));
  const registrar = await signedIn("admin@example.com");
  const topic_id = await registrar("topics/add", { name: "Water" });
  await registrar("timetable/record", { date, entry: { topic_id, from: "09:00", to: "17:00" } });
  const details = { name: "River Keepers", topic_ids: [topic_id] };
  const group_id = await registrar("groups/add", { details });
  const representative_id = await registrar("representatives/add", { group_id, name: "Rosa" });
  await registrar("people/invite_to_group", { group_id, name: "Ann", email: "ann@example.com" });
  const code = await waitFor("the invitation", () => log.match(/reset#(\w+)"/)?.[1]);
  await newClient()("reset/set_password", { code, password });
  const ann = await signedIn("ann@example.com");

  const line = { representative_id, arrived: "09:00", left: "10:00" };
  const sheet = { attendance: Array.from({ length: 100 }, (_, id) => ({ id, ...line })), note: "" };
  for (let i = 0; i < claimCount; i++) {
    const id = await ann("claims/start", { date, sheet });
    await ann("claims/hand_in", { seen: { id, step_count: 0, sheet } });
  }

  // Everything that reads or decides claims has to keep to the limit, for either of them.
  const id = { group_id, number: 1 };
  await registrar("decisions/accept", { seen: (await registrar("statements/one", { id })).offer });
  await registrar("groups/change", {
    id: group_id,
    change: { was: details, now: { ...details, topic_ids: [] } },
  });

  for (const reader of [registrar, ann]) {
    expectSize((await reader("ledger/on_day", { date })).lines, claimCount);
    expectSize((await reader("ledger/list")).lines, claimCount);
    await reader("statements/one", { id: { group_id, number: claimCount } });
  }

  await ann("worksheets/for_day", { date });
  const { flag } = await registrar("statements/one", { id });
  await registrar("flags/review", { seen: flag, note: "Noted." });

  // A join reads every claim too.
  await registrar("representatives/add", { group_id, name: "Roza" });
  const seen = await registrar("joins/proposal", { id: representative_id, name: "Roza" });
  await registrar("joins/join", { seen });
  const { lines } = await registrar("ledger/list");
  expectSize(lines.filter((it) => it.names[0] === "Roza"), claimCount);
} finally {
  server.kill();
}

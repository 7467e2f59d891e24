// Starts the built server for a script, which has to kill it at the end.
import { spawn } from "node:child_process";
import { randomUUID } from "node:crypto";
import { setTimeout as sleep } from "node:timers/promises";

const password = "a long password";
const { PROGRAM, URL: site } = process.env;

const settings = { ADMIN_EMAIL: "admin@example.com", ADMIN_PASSWORD: password, SMTP: "log" };
export const server = spawn(PROGRAM, { env: { ...process.env, ...settings }, timeout: 300_000 });
let log = "";
for (const stream of [server.stdout, server.stderr]) stream.on("data", (text) => (log += text));

async function waitFor(what, find) {
  for (let tries = 0; tries < 300; tries++) {
    const found = await find();
    if (found) return found;
    await sleep(100);
  }

  throw new Error(`${what} never came:\n${log}`);
}

// Gives a function that calls an export, and keeps the session's cookie. A slow reply is an error.
function newClient(limitMs) {
  let cookie = "";
  return async (name, args = {}) => {
    const began = Date.now();
    const reply = await fetch(`${site}/_calls/${name}`, {
      method: "POST",
      headers: { "content-type": "application/json", "idempotency-key": randomUUID(), cookie },
      body: JSON.stringify(args),
    });

    const [body, ms] = [await reply.text(), Date.now() - began];
    if (!reply.ok) throw new Error(`${name} gave ${reply.status}: ${body}`);
    if (ms > limitMs) throw new Error(`${name} took ${ms} ms`);
    cookie = reply.headers.getSetCookie().map((it) => it.split(";")[0]).join("; ") || cookie;
    return JSON.parse(body || "null");
  };
}

async function signedIn(email, limitMs) {
  const client = newClient(limitMs);
  await client("account/sign_in", { email, password });
  return client;
}

export async function admin(limitMs) {
  await waitFor("the server", () => fetch(`${site}/healthz`).catch(() => false));
  return signedIn("admin@example.com", limitMs);
}

export async function invitedAnn(registrar, group_id, limitMs) {
  await registrar("people/invite_to_group", { group_id, name: "Ann", email: "ann@example.com" });
  const code = await waitFor("the invitation", () => log.match(/reset#(\w+)"/)?.[1]);
  await newClient(limitMs)("reset/set_password", { code, password });
  return signedIn("ann@example.com", limitMs);
}

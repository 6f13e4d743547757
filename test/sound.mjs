#!/usr/bin/env node
// The page tests stop at the Speaker port. This records what the built page really sounds when
// Listen is pressed in Chromium, and measures its pitch.
import assert from "node:assert/strict";
import { spawn } from "node:child_process";
import { once } from "node:events";
import { existsSync, mkdtempSync, readFileSync, rmSync } from "node:fs";
import { createServer } from "node:http";
import { tmpdir } from "node:os";
import { join } from "node:path";
import { json } from "node:stream/consumers";

const sampleRate = 44100;
const moves = [
  { kind: "rise", semitones: 10, ticks: 30 },
  { kind: "hold", semitones: 0, ticks: 29 },
  { kind: "break_down", semitones: 5, ticks: 1 },
  { kind: "fall", semitones: 7, ticks: 40 },
];
const caller = { name: "Tarn", call: { start: 7, moves } };
const night = { pack: [], caller, ear: { tries: [] }, has_seen_call: false };

// This runs in the page before the page's own script, and gives it a context that records.
function recordInPage(night, sampleRate) {
  localStorage.setItem("night", JSON.stringify(night));
  const tape = new OfflineAudioContext(1, 8 * sampleRate, sampleRate);
  tape.resume = async () => {};
  window.AudioContext = function () { return tape; };
  const poll = setInterval(async () => {
    const listen = document.querySelector("button.primary");
    if (!listen) return;
    clearInterval(poll);
    listen.click();
    const sound = await tape.startRendering();
    fetch("/", { method: "POST", body: JSON.stringify([...sound.getChannelData(0)]) });
  }, 50);
}

function serveSite() {
  const page = readFileSync(join(process.env.SITE, "index.html"), "utf8");
  const server = createServer(async (request, response) => {
    const send = (type, body) => response.setHeader("content-type", type).end(body);
    const path = join(process.env.SITE, request.url);
    if (request.method === "POST") {
      server.emit("recording", await json(request));
      response.end();
    } else if (request.url === "/") {
      send("text/html", page.replace("<head>", '<head><script src="/record.js"></script>'));
    } else if (request.url === "/record.js") {
      send("text/javascript", `(${recordInPage})(${JSON.stringify(night)}, ${sampleRate})`);
    } else {
      send("text/javascript", existsSync(path) ? readFileSync(path) : "");
    }
  });
  return server.listen(0, "127.0.0.1");
}

async function record() {
  const server = serveSite();
  await once(server, "listening");
  const profile = mkdtempSync(join(tmpdir(), "howl-"));
  const flags = ["--headless", "--no-sandbox", "--disable-background-networking"];
  const browser = spawn(
    process.env.CHROME_PATH ?? "chromium",
    [...flags, `--user-data-dir=${profile}`, `http://127.0.0.1:${server.address().port}`],
  );

  // Chromium's helpers go on writing to the profile after it exits. Its pipes close once they've gone.
  browser.stderr.resume();
  const exited = once(browser, "close");
  try {
    const [samples] = await once(server, "recording", { signal: AbortSignal.timeout(120_000) });
    return samples;
  } finally {
    browser.kill();
    await exited;
    server.close();
    rmSync(profile, { recursive: true, force: true, maxRetries: 10 });
  }
}

// The pitch in semitones above 220 Hz, from the delay at which the wave best repeats itself.
function pitchAt(samples, seconds) {
  const start = Math.round(seconds * sampleRate);
  const window = samples.slice(start, start + 600);
  const mismatch = (delay) => window.reduce((sum, x, i) => sum + (x - samples[start + i + delay]) ** 2, 0);
  const delays = Array.from({ length: 80 }, (_, i) => 65 + i);
  const period = delays.reduce((best, delay) => (mismatch(delay) < mismatch(best) ? delay : best));
  return 12 * Math.log2(sampleRate / period / 220);
}

const peak = (samples) => samples.reduce((most, x) => Math.max(most, Math.abs(x)), 0);

const samples = await record();

// These are halfway up the rise, at each end of the hold, after the break and halfway down the fall.
for (const [seconds, expected] of [[0.65, 12], [1.35, 17], [2.3, 17], [2.5, 12], [3.25, 8.5]]) {
  const heard = pitchAt(samples, seconds);
  assert(Math.abs(heard - expected) < 0.5, `at ${seconds} s the pitch is ${heard}, not ${expected}`);
}
assert(0.1 < peak(samples) && peak(samples) < 1, "the howl can be heard, and doesn't clip");
assert(peak(samples.slice(7 * sampleRate)) < 0.001, "the howl and its echo end");

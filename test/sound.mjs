#!/usr/bin/env node
// The page tests stop at the Speaker port. This records what the built page really sounds in
// Chromium, and measures the pitches of a call, the pen, the keys, the guide, a drawing,
// one move of a review and the chorus.
import assert from "node:assert/strict";
import { spawn } from "node:child_process";
import { once } from "node:events";
import { existsSync, mkdtempSync, readFileSync, rmSync } from "node:fs";
import { createServer } from "node:http";
import { tmpdir } from "node:os";
import { join } from "node:path";
import { buffer } from "node:stream/consumers";
import test from "node:test";

const sampleRate = 44100;

// This runs in the page before the page's own script, and gives it a context that records.
function recordInPage(night, seconds, cues, sampleRate) {
  localStorage.setItem("night", JSON.stringify(night));
  const tape = new OfflineAudioContext(2, seconds * sampleRate, sampleRate);
  const resume = tape.resume.bind(tape);
  tape.resume = async () => {};
  window.AudioContext = function () { return tape; };

  // The tape stands still meanwhile, so a slow machine makes the same recording.
  async function until(find) {
    while (!find()) await new Promise((wake) => setTimeout(wake, 20));
    return find();
  }

  async function point(type, tick, pitch) {
    const sky = await until(() => document.querySelector(".open #sky"));
    const box = sky.getBoundingClientRect();
    const clientX = box.x + (box.width * tick) / 125;
    const clientY = box.bottom - (box.height * pitch) / 2400;
    sky.dispatchEvent(new PointerEvent(type, { clientX, clientY, pointerId: 1, bubbles: true }));
  }

  async function press(label) {
    const matches = (button) => (button.ariaLabel ?? button.textContent.trim()) === label && !button.disabled;
    (await until(() => [...document.querySelectorAll("button")].find(matches))).click();
  }

  async function type(keys) {
    const sky = await until(() => document.querySelector(".open #sky"));
    sky.dispatchEvent(new KeyboardEvent("keydown", { ...keys, bubbles: true, cancelable: true }));
  }

  // A step is a button's label, a selector to click, a key or a pointer's event.
  async function take(step) {
    if (typeof step === "string") return press(step);
    if (step.click) return (await until(() => document.querySelector(step.click))).click();
    return step.key ? type(step) : point(...step);
  }

  for (const [time, ...steps] of cues) {
    tape.suspend(time).then(async () => {
      for (const step of steps) await take(step);
      resume();
    });
  }

  tape.startRendering().then((sound) => {
    fetch("/", { method: "POST", body: new Blob([sound.getChannelData(0), sound.getChannelData(1)]) });
  });
}

function serveSite(scene) {
  const page = readFileSync(join(process.env.SITE, "index.html"), "utf8");
  const server = createServer(async (request, response) => {
    const send = (type, body) => response.setHeader("content-type", type).end(body);
    const path = join(process.env.SITE, request.url);
    if (request.method === "POST") {
      server.emit("recording", await buffer(request));
      response.end();
    } else if (request.url === "/") {
      send("text/html", page.replace("<head>", '<head><script src="/record.js"></script>'));
    } else if (request.url === "/record.js") {
      send("text/javascript", `(${recordInPage})(...${JSON.stringify(scene)})`);
    } else {
      send("text/javascript", existsSync(path) ? readFileSync(path) : "");
    }
  });
  return server.listen(0, "127.0.0.1");
}

// Gives the left and right channels. A cue is a time on the tape and a step to take then.
async function record(night, seconds, cues) {
  const server = serveSite([night, seconds, cues, sampleRate]);
  await once(server, "listening");
  const profile = mkdtempSync(join(tmpdir(), "howl-"));
  const flags = ["--headless", "--no-sandbox", "--disable-background-networking"];
  const browser = spawn(
    process.env.CHROME_PATH ?? "chromium",
    [...flags, `--user-data-dir=${profile}`, `http://127.0.0.1:${server.address().port}`],
  );

  // Chromium's helpers go on writing to the profile after it exits. Its pipes close once they've gone.
  browser.stderr.resume();
  const exited = once(browser, "close");
  try {
    const [bytes] = await once(server, "recording", { signal: AbortSignal.timeout(120_000) });
    const samples = new Float32Array(new Uint8Array(bytes).buffer);
    return [samples.subarray(0, samples.length / 2), samples.subarray(samples.length / 2)];
  } finally {
    browser.kill();
    await exited;
    server.close();
    rmSync(profile, { recursive: true, force: true, maxRetries: 10 });
  }
}

// The pitch in semitones above 220 Hz, from the delay at which the wave best repeats itself.
function pitchAt(samples, seconds) {
  const start = Math.round(seconds * sampleRate);
  const window = samples.slice(start, start + 600);
  const mismatch = (delay) => window.reduce((sum, x, i) => sum + (x - samples[start + i + delay]) ** 2, 0);
  const delays = Array.from({ length: 80 }, (_, i) => 65 + i);
  const period = delays.reduce((best, delay) => (mismatch(delay) < mismatch(best) ? delay : best));
  return 12 * Math.log2(sampleRate / period / 220);
}

const peak = (samples) => samples.reduce((most, x) => Math.max(most, Math.abs(x)), 0);

const mono = ([left, right]) => left.map((x, i) => (x + right[i]) / 2);

const part = (samples, from, to) => samples.subarray(from * sampleRate, to * sampleRate);

function expectPitches(what, samples, start, pitches) {
  for (const [seconds, expected] of pitches) {
    const heard = pitchAt(samples, start + seconds);
    assert(Math.abs(heard - expected) < 0.5, `${seconds} s into ${what} the pitch is ${heard}, not ${expected}`);
  }
}

function expectHeard(what, samples, from, to, quietest = 0.1) {
  const loudest = peak(part(samples, from, to));
  assert(quietest < loudest && loudest < 1, `${what} can be heard and doesn't clip, but peaks at ${loudest}`);
}

function expectSilence(what, samples, from, to) {
  assert(peak(part(samples, from, to)) < 0.001, `${what} and its echo end`);
}

// How strongly a pitch sounds during a fifth of a second, even among others.
function strengthAt(samples, seconds, semitones) {
  const turn = (2 * Math.PI * 220 * 2 ** (semitones / 12)) / sampleRate;
  const window = part(samples, seconds - 0.1, seconds + 0.1);
  const tapered = window.map((x, i) => x * Math.sin((Math.PI * i) / window.length) ** 2);
  const along = (wave) => tapered.reduce((sum, x, i) => sum + x * wave(turn * i), 0);
  return (4 * Math.hypot(along(Math.sin), along(Math.cos))) / window.length;
}

// The notes in the sky that are being sung, leaving out the overtones of lower ones.
function notesAt(samples, seconds) {
  const notes = [];
  for (let note = 0; note <= 24; note++) {
    const isOvertone = notes.some((lower) => [12, 19, 24].includes(note - lower));
    if (!isOvertone && strengthAt(samples, seconds, note) > 0.06) notes.push(note);
  }
  return notes;
}

function wolf(name, start, ...moves) {
  return { name, call: { start, moves: moves.map(([kind, semitones, ticks]) => ({ kind, semitones, ticks })) } };
}

const nightWith = (pack, caller = null) => ({ pack, caller, ear: { tries: [] }, has_seen_call: false });

const tarn = wolf("Tarn", 7, ["rise", 10, 30], ["hold", 0, 29], ["break_down", 5, 1], ["fall", 7, 40]);

test("a wolf sings its call, the pen hums, and the drawing howls back as it was drawn", async () => {
  const samples = mono(
    await record(nightWith([], tarn), 33, [
      [0, "Listen"],
      [8, ["pointerdown", 10, 1800]],
      [9, ["pointermove", 40, 800], ["pointermove", 65, 800]],
      [10, ["pointerup", 65, 800]],
      [14, ["pointerdown", 66, 1400], ["pointermove", 80, 1400], ["pointermove", 110, 1000], ["pointerup", 110, 1000]],
      [17, "Hear mine"],
      [25, "Howl back"],
    ]),
  );

  // These are halfway up the rise, at each end of the hold, after the break and halfway down the fall.
  expectPitches("the call", samples, 0, [[0.65, 12], [1.35, 17], [2.3, 17], [2.5, 12], [3.25, 8.5]]);
  expectHeard("the call", samples, 0, 7);
  expectSilence("the call", samples, 7, 8);

  expectPitches("the hum", samples, 8, [[0.5, 18], [1.5, 8]]);
  expectHeard("the hum", samples, 8, 10, 0.05);
  expectSilence("the hum", samples, 13, 14);

  // It falls where the call rose, holds, breaks up, holds and falls, and the blank sky before it is skipped.
  for (const [what, start] of [["Hear mine", 17], ["Howl back", 25]]) {
    expectPitches(what, samples, start, [[0.35, 15.5], [0.95, 10.5], [1.4, 8], [2.15, 8], [2.4, 14], [3.45, 12], [3.9, 10.5]]);
    expectHeard(what, samples, start + 3.7, start + 3.9);
    expectHeard(what, samples, start, start + 7);
    expectSilence(what, samples, start + 7, start + 8);
  }
});

test("a move is sung by the wolf and then as it was drawn, at either speed, until another sound", async () => {
  const corners = [[2, 400], [32, 1400], [61, 1400], [73, 900], [113, 200]];
  const stroke = [["pointerdown", ...corners[0]], ...corners.map((at) => ["pointermove", ...at]), ["pointerup", ...corners[4]]];
  const alder = wolf("Alder", 3, ["hold", 0, 55], ["break_up", 7, 1], ["hold", 0, 60]);
  const theBreak = { click: ".moves li:nth-child(3) .move" };
  const samples = mono(
    await record(nightWith([alder], tarn), 46, [
      [0, "Listen"],
      [5, ...stroke, "Howl back"],
      [13, theBreak],
      [20, { click: ".hearing input" }, theBreak],
      [30, theBreak],
      [30.5, "Chorus", "Hush"],
      [36, "Practise downward breaks"],
    ]),
  );

  // The wolf breaks from 17 to 12. The line was drawn from 14, and slides down for half a second.
  expectPitches("the wolf's move", samples, 13, [[0.15, 17], [0.4, 17], [0.58, 11.8]]);
  expectPitches("my move", samples, 14.24, [[0.2, 17], [0.4, 17], [0.69, 14.5], [1.13, 11.1]]);
  expectHeard("my move", samples, 15.3, 15.5);
  expectSilence("the move", samples, 19, 20);

  expectPitches("the wolf's slow move", samples, 20, [[0.15, 17], [0.8, 17], [1.1, 11.8], [1.6, 10.9]]);
  expectPitches("my slow move", samples, 22.08, [[0.2, 17], [0.8, 17], [1.33, 14.5], [2.21, 11.1]]);
  expectHeard("my slow move", samples, 24.4, 24.6);
  expectSilence("the slow move", samples, 28, 30);

  // My line would have been sounding until 34.7 s.
  expectSilence("a move that's cut off", samples, 33.5, 36);
  expectHeard("a pup", samples, 37.8, 38);
  expectSilence("a pup", samples, 42.5, 46);
});

test("every arrow and every example in the guide sounds its own move, however brief", async () => {
  // The keys' line starts at 10 semitones, and each goes on from where the last one left off.
  const sounds = [
    [{ key: "ArrowUp" }, [[0.21, 11]]],
    [{ key: "ArrowRight" }, [[0.21, 12]]],
    [{ key: "ArrowUp", shiftKey: true }, [[0.15, 18]]],
    [{ key: "ArrowDown" }, [[0.21, 17]]],
    [{ key: "ArrowDown", shiftKey: true }, [[0.15, 10]]],
    ["Rise", [[0.15, 8.3], [0.69, 12], [1.2, 15.5]]],
    ["Fall", [[0.15, 15.7], [0.69, 12], [1.2, 8.5]]],
    ["Break up", [[0.6, 8], [0.8, 16]]],
    ["Break down", [[0.6, 16], [0.8, 8]]],
    ["Hold", [[0.15, 12], [1.2, 12]]],
  ];
  const startOf = (index) => 8 + 5 * index;
  const cues = sounds.map(([step], index) => [startOf(index), step]);
  const samples = mono(await record(nightWith([], tarn), startOf(sounds.length), [[0, "Listen"], ...cues]));
  for (const [index, [step, pitches]] of sounds.entries()) {
    const [what, start] = [JSON.stringify(step), startOf(index)];
    expectHeard(what, samples, start, start + 4);
    expectPitches(what, samples, start, pitches);
    expectSilence(what, samples, start + 4.5, start + 5);
  }
});

test("each wolf in a chorus comes in on time with its own notes, until it's hushed", async () => {
  const pack = [
    wolf("Alder", 3, ["hold", 0, 55], ["break_up", 7, 1], ["hold", 0, 60]),
    wolf("Birch", 20, ["hold", 0, 60], ["break_down", 7, 1], ["hold", 0, 55]),
    wolf("Cinder", 7, ["hold", 0, 20], ["break_up", 10, 1], ["hold", 0, 40], ["break_down", 11, 1], ["hold", 0, 40]),
  ];
  const samples = mono(await record(nightWith(pack), 23, [[0, "Chorus"], [10, "Chorus"], [11, "Hush"], [15, "Hear Birch"]]));

  // They come in 0.8 s apart, and leave at 4.7, 5.5 and 5.7 s.
  const chords = [[0.7, [3]], [1.05, [3, 20]], [1.5, [3, 20]], [1.9, [3, 7, 20]], [3.05, [10, 17, 20]], [3.85, [10, 13, 17]], [5.3, [6, 13]]];
  for (const [seconds, notes] of chords) assert.deepEqual(notesAt(samples, seconds), notes, `the notes at ${seconds} s`);
  expectSilence("the chorus", samples, 9, 10);
  expectHeard("the second chorus", samples, 10, 11);
  expectSilence("a hushed chorus", samples, 14, 15);
  assert.deepEqual([15.5, 19].map((seconds) => notesAt(samples, seconds)), [[20], [13]], "Birch sings alone");
});

test("a whole pack is heard to its last wolf, and doesn't clip in either ear", async () => {
  const night = JSON.parse(readFileSync("site/src/old_saves/whole_pack.json", "utf8"));
  const lastTicks = night.pack[7].call.moves.reduce((sum, move) => sum + move.ticks, 0);
  const end = 7 * 0.8 + lastTicks / 25;
  for (const samples of await record(night, 15, [[0, "Chorus"]])) {
    expectHeard("the pack", samples, 0, 14);
    expectHeard("its last wolf", samples, end - 0.2, end, 0.02);
    expectSilence("the pack", samples, 14, 15);
  }
});

// last_note.py adds this to the page. It has the tenor borrowed in the middle of a note, and then
// undoes the finale in the middle of a farewell. It watches what the page asks of the browser's
// oscillators.

// Dolcina's notes start at 440 Hz and Zuppo's at 220. Anything under 20 is a vibrato.
const isAudible = tone => tone.frequency.value > 20;
const isZuppos = tone => tone.frequency.value < 440;

const notes = [];
const stopTimes = new Map();
const isSounding = tone => tone.context.currentTime < (stopTimes.get(tone) ?? Infinity);

const { start, stop } = OscillatorNode.prototype;

OscillatorNode.prototype.start = function (when = 0) {
  // With the audio clock held still, no note ends by itself, however slow this machine is.
  this.context.suspend();
  if (isAudible(this)) notes.push(this);
  start.call(this, when);
};

OscillatorNode.prototype.stop = function (when = 0) {
  stopTimes.set(this, when);
  stop.call(this, when);
};

const button = label => [...document.querySelectorAll("button")].find(it => it.textContent === label);

function expect(condition, complaint) {
  if (!condition) throw new Error(complaint);
}

async function until(condition) {
  const deadline = performance.now() + 40_000;
  while (!condition()) {
    expect(performance.now() < deadline, `This never came true: ${condition}`);
    await new Promise(resolve => setTimeout(resolve));
  }
}

async function borrowTheTenor() {
  await until(() => button("Sound"));
  button("Sound").click();
  await until(() => notes.some(isZuppos));
  const lastNote = notes.at(-1);
  expect(isSounding(lastNote), "Zuppo's note stopped before he was borrowed.");

  notes.length = 0;
  button("Cue the tenor's high note").click();
  await until(() => document.querySelector("[data-singer=zuppo] .hand"));
  expect(!isSounding(lastNote), "Zuppo's note went on after he was borrowed.");

  await until(() => !document.querySelector(".singing"));
  expect(!notes.some(isZuppos), "Zuppo began a note after he was borrowed.");
  expect(notes.length === 20, `Dolcina's couplet has 20 notes, but ${notes.length} were sung.`);
}

async function undoAFarewell() {
  const shown = () => document.querySelector(".auditorium").textContent;
  while (!button("Read the libretto")) {
    const before = shown();
    notes.length = 0;
    document.querySelector(".choices .cue, .choices .choice").click();
    await until(() => shown() !== before);
  }

  await until(() => notes.length > 20);
  const pitches = notes.map(tone => tone.frequency.value);
  expect(pitches.slice(0, 20).every(hertz => 220 <= hertz && hertz <= 440), "The first farewell isn't a tenor's.");
  expect(pitches.slice(20).every(hertz => 440 <= hertz && hertz <= 880), "The second farewell isn't a soprano's.");

  const lastNote = notes.at(-1);
  expect(isSounding(lastNote), "Dolcina's note stopped before Undo.");
  button("Undo").click();
  await until(() => button("Sing the finale"));
  expect(!isSounding(lastNote), "Dolcina's farewell went on after Undo.");
}

const verdict = await borrowTheTenor().then(undoAFarewell).then(() => "ok", error => error.message);
fetch("/verdict", { method: "POST", body: verdict });

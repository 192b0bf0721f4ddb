import assert from "node:assert/strict";
import { InputError, onOff, slider } from "../tmp/js/index.js";

const dimmer = slider(0, 100, [{ id: "lamp", tolerance: 1 }]);
dimmer.report("lamp", 20, 0);
assert.deepEqual(dimmer.drag(40, 1000).commands, [{ device: "lamp", value: 40 }]);
assert.equal(dimmer.release(80, 1100).wakeAt, 1200);
assert.deepEqual(dimmer.tick(1200).commands, [{ device: "lamp", value: 80 }]);
assert.equal(dimmer.report("lamp", 39, 1500).value, 80);
assert.deepEqual(dimmer.report("lamp", 79, 1700), {
  value: 80,
  status: "confirmed",
  isMixed: false,
  commands: [],
  wakeAt: null,
  offlineCount: 0,
});
assert.throws(() => dimmer.report("lamp", 255, 1800), InputError);
assert.equal(dimmer.report("lamp", 101, 1900).value, 100);

// A lamp drops out, and is caught up. A heater never is.
const room = slider(0, 100, [{ id: "lamp" }, { id: "heater", catchUp: 0 }, { id: "fan" }]);
room.markOffline("lamp", 0);
assert.equal(room.markOffline("heater", 0).offlineCount, 2);
room.release(20, 1000);
assert.equal(room.report("fan", 20, 1300).status, "partial");
assert.deepEqual(room.members().map((member) => member.isOffline), [true, true, false]);
assert.deepEqual(room.report("lamp", 100, 9000).commands, [{ device: "lamp", value: 20 }]);
assert.deepEqual(room.report("heater", 100, 9000).commands, []);

// A misspelled setting silently gets its default, as README.md warns.
const heater = onOff([{ id: "heater", catchup: 0 }]);
heater.markOffline("heater", 0);
heater.release(1, 1000);
assert.deepEqual(heater.report("heater", 0, 20_000).commands, [{ device: "heater", value: 1 }]);

// A blind is sent nothing during a two-second drag, and one command at its end.
const blind = slider(0, 100, [{ id: "blind", followsDrags: false }]);
for (let value = 0; value <= 100; value++) {
  const { commands, status, wakeAt } = blind.drag(value, value * 20);
  assert.deepEqual([commands, status, wakeAt], [[], "pending", null]);
}
assert.deepEqual(blind.release(100, 2000).commands, [{ device: "blind", value: 100 }]);

// A browser's clock has fractions of a millisecond.
assert.equal(onOff([{ id: "plug" }]).toggle(12.3456789).value, 1);

// A whole building follows one control.
const lamps = Array.from({ length: 1000 }, (_, number) => ({ id: `lamp ${number}` }));
const building = slider(0, 100, lamps);
for (const { device, value } of building.release(70, 0).commands) building.report(device, value, 500);
assert.equal(building.status(), "confirmed");

// It loses power, misses a request, and is caught up one lamp at a time.
for (const { id } of lamps) building.markOffline(id, 1000);
building.release(30, 2000);
assert.equal(building.tick(5000).status, "failed");
for (const { id } of lamps) assert.deepEqual(building.report(id, 100, 6000).commands, [{ device: id, value: 30 }]);
for (const { id } of lamps) building.report(id, 30, 6500);
assert.equal(building.status(), "confirmed");

// A drag goes back and forth for an hour, with each echo a second behind.
const inFlight = [];
for (let frame = 0; frame < 180_000; frame++) {
  const now = 10_000 + frame * 20;
  const value = Math.abs((frame % 194) - 97);
  inFlight.push(...dimmer.drag(value, now).commands);
  if (inFlight.length > 5) assert.equal(dimmer.report("lamp", inFlight.shift().value, now).value, value);
}

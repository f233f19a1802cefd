// Saves for the scripts to start from.
const ticksPerSecond = 240;

// The text of a saved shift whose first jobs got these scores, each with a stone of these rings.
export function savedShift({ number = 77, scores, rings = [{ ice: "clear", thickness: 12_000 }], secondsFlown = 0 }) {
  const ledger = scores.map((score, i) => ({ job: i + 1, score, rings }));
  return JSON.stringify({ shift: { id: "saved", number, ledger, ticks_flown: secondsFlown * ticksPerSecond } });
}

// What the scripts can do inside the page. This function is sent there as text, so it can use
// nothing else in this file.
export function pageTools() {
  const all = (selector) => [...document.querySelectorAll(selector)];
  const text = (selector) => document.querySelector(selector)?.textContent ?? "";
  const saved = (key) => JSON.parse(localStorage.getItem(key));

  // This lets the page answer whatever has just happened.
  const settle = () => new Promise((resolve) => setTimeout(resolve));

  async function until(condition) {
    while (!condition()) await settle();
  }

  const waitFor = (selector) => until(() => document.querySelector(selector));

  function clickIfThere(label) {
    const button = all("button").find((it) => (it.ariaLabel ?? it.textContent).includes(label));
    button?.click();
    return !!button;
  }

  async function click(...labels) {
    for (const label of labels) {
      await until(() => clickIfThere(label));
      await settle();
    }
  }

  // After `takeOverFrames`, the page gets a frame only from `frame`. Times are in milliseconds.
  const awaitingFrame = [];
  const takeOverFrames = () => (window.requestAnimationFrame = (callback) => awaitingFrame.push(callback));

  async function frame(time) {
    for (const callback of awaitingFrame.splice(0)) callback(time);
    await settle();
  }

  // A control is a key or "pointer", and it acts on "Hold to lift" while that's there.
  function send(control, isDown, time) {
    const event =
      control === "pointer"
        ? new PointerEvent(isDown ? "pointerdown" : "pointerup", { pointerId: 1, bubbles: true })
        : new KeyboardEvent(isDown ? "keydown" : "keyup", { key: control, bubbles: true });
    Object.defineProperty(event, "timeStamp", { value: time });
    (document.querySelector(".updraft") ?? document.querySelector("main")).dispatchEvent(event);
  }

  async function press(control, time) {
    send(control, true, time);
    await settle();
  }

  async function release(control, time) {
    send(control, false, time);
    await settle();
  }

  // The control goes down and up by turns at these times. The result is like `frame`, but first
  // sends those that have come due.
  function framesWithPresses(control, times) {
    let sent = 0;
    return (now) => {
      for (; times[sent] < now; sent++) send(control, sent % 2 === 0, times[sent]);
      return frame(now);
    };
  }

  // How many milliseconds `step` really takes. The page's own clock is a virtual one.
  async function timed(step) {
    const realTime = async () => Number(await (await fetch("/now")).text());
    const start = await realTime();
    await step();
    return (await realTime()) - start;
  }

  return { all, text, saved, waitFor, clickIfThere, click, takeOverFrames, frame, press, release, framesWithPresses, timed };
}

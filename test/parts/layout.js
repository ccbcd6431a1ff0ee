// Measures the page as it's laid out. Each `…Faults` function lists what's wrong, in words.
const all = selector => [...document.querySelectorAll(selector)];
const one = selector => document.querySelector(selector);
const boxOf = element => element.getBoundingClientRect();
const nameOf = element => `"${element.ariaLabel ?? element.textContent.trim()}"`;
const wholeWindow = () => new DOMRect(0, 0, innerWidth, innerHeight);

const overlap = (a, b) =>
  Math.min(a.right, b.right) - Math.max(a.left, b.left) > 0.1 &&
  Math.min(a.bottom, b.bottom) - Math.max(a.top, b.top) > 0.1;

const isWithin = (inner, outer) =>
  inner.left > outer.left - 1 && inner.right < outer.right + 1 &&
  inner.top > outer.top - 1 && inner.bottom < outer.bottom + 1;

// The part of the window between two corners in the garden.
function inGarden(left, top, right, bottom) {
  const unit = Math.min(innerWidth / 128, innerHeight / 80);
  const [x, y] = [(innerWidth - 128 * unit) / 2, (innerHeight - 80 * unit) * 0.58];
  return new DOMRect(x + left * unit, y + top * unit, (right - left) * unit, (bottom - top) * unit);
}

// Washing can be on the lines, from the pegs down and as far as it's blown, or stand in a basket
// under its tag. The card stands between the baskets, so each has its own box here. The page tests'
// `could_cover_washing` has the same box for the lines, and only judges the bar.
const couldCoverWashing = box =>
  [inGarden(9.5, 12.5, 118.5, 63.6), inGarden(2.5, 60.5, 33.5, 73), inGarden(94.5, 60.5, 125.5, 73)]
    .some(washing => overlap(box, washing));

// Each line of each piece of text that shows in an element.
function linesIn(element) {
  const walker = document.createTreeWalker(element, NodeFilter.SHOW_TEXT);
  const lines = [];
  while (walker.nextNode()) {
    const [node, range] = [walker.currentNode, new Range()];
    range.selectNode(node);
    for (const box of range.getClientRects()) {
      if (box.width > 0 && node.data.trim()) lines.push({ node, box });
    }
  }
  return lines;
}

// Each of these panes is in the window and clear of the others, with all of its text inside it,
// and each of its buttons can be pressed.
function paneFaults(panes) {
  const faults = [];
  for (const pane of panes) {
    const box = boxOf(pane);
    if (!isWithin(box, wholeWindow())) faults.push(`${nameOf(pane)} is outside the window`);
    for (const other of all(".pane, .rush, .undo, .verdicts")) {
      if (other !== pane && overlap(box, boxOf(other))) {
        faults.push(`${nameOf(pane)} overlaps ${nameOf(other)}`);
      }
    }
    for (const line of linesIn(pane)) {
      const holder = line.node.parentElement.closest("button, .target") ?? pane;
      if (!isWithin(line.box, box) || !isWithin(line.box, boxOf(holder))) {
        faults.push(`"${line.node.data}" is cut off`);
      }
    }
    for (const button of all("button").filter(it => pane.contains(it))) {
      const { x, y, width, height } = boxOf(button);
      const hit = document.elementFromPoint(x + width / 2, y + height / 2);
      if (!button.contains(hit) || Math.min(width, height) < 22) {
        faults.push(`${nameOf(button)} can't be pressed`);
      }
    }
  }
  return faults;
}

function barFaults() {
  const panes = all(".top-bar > *, .undo");
  const covering = panes.filter(pane => couldCoverWashing(boxOf(pane)));
  return [...paneFaults(panes), ...covering.map(pane => `${nameOf(pane)} covers washing`)];
}

// `usual` is the card's box in this window with a font size of 16 px.
function cardFaults(usual) {
  const card = one(".lawn-card");
  const coversMore = couldCoverWashing(boxOf(card)) && !isWithin(boxOf(card), usual);
  return [...paneFaults([card]), ...(coversMore ? ["the card covers more washing"] : [])];
}

// Each garment has room above its label, and the two can be brought into view together.
// inspection.tests shows that any garment is 12 px tall in a place that's 30 px square.
function tableFaults() {
  const table = one(".verdicts");
  const faults = paneFaults(all(".top-bar > *, .lawn-card"));
  for (const item of table.children) {
    const label = item.querySelector(".verdict");
    if (getComputedStyle(table).overflowY === "auto") item.scrollIntoView({ block: "nearest" });
    const [place, words] = [boxOf(item.querySelector(".place")), boxOf(label)];
    if (Math.min(place.width, place.height) < 30) faults.push(`${nameOf(label)} has no room`);
    if (place.bottom > words.top + 0.1 || !isWithin(words, boxOf(item))) {
      faults.push(`${nameOf(label)} isn't in its place`);
    }
    if (!isWithin(boxOf(item), boxOf(table))) faults.push(`${nameOf(label)} can't be seen`);
    if (!linesIn(label).every(line => isWithin(line.box, words))) {
      faults.push(`${nameOf(label)} is cut off`);
    }
  }
  return faults;
}

// What the scripts do and see inside the page. A frame comes only when one is asked for, so a slow
// machine gets the same pictures as a quick one.
var frameRate = 60, frameTime = 0, waiting = new Map(), lastRequest = 0, films = []
window.requestAnimationFrame = draw => (waiting.set(++lastRequest, draw), lastRequest)
window.cancelAnimationFrame = request => waiting.delete(request)

// Every run gets the same deals.
var randomState = 1
crypto.getRandomValues = values => {
  values.forEach((_, at) => values[at] = randomState = randomState * 48271 % 2147483647)
  return values
}

var findAll = selector => [...document.querySelectorAll(selector)]
var settle = () => scheduler.postTask(() => {})
var find = selector => document.querySelector(selector)

async function frame() {
  await settle()
  frameTime += 1000 / frameRate
  const due = [...waiting.values()]
  waiting.clear()
  for (const draw of due) draw(frameTime)
  await settle()
  for (const film of films) film.frames.push(luminances(film))
}

async function wait(seconds) {
  for (let count = 0; count < Math.round(seconds * frameRate); count++) await frame()
}

// Acts so many times a second, and is told how many times it has acted before.
async function repeat(seconds, timesASecond, act) {
  for (let count = 0, done = 0; count < Math.round(seconds * frameRate); count++) {
    while (done <= count * timesASecond / frameRate) await act(done++)
    await frame()
  }
}

async function click(...labels) {
  for (const label of labels) {
    findAll("button")
      .find(button => (button.ariaLabel ?? button.textContent) == label).click()
    await settle()
  }
}

async function slide(label, value) {
  const slider = find(`[aria-label="${label}"]`)
  slider.value = value
  slider.dispatchEvent(new Event("input", { bubbles: true }))
  await settle()
}

// A capital is pressed with Shift.
async function press(key) {
  const [code, shiftKey] = [`Key${key.toUpperCase()}`, key != key.toLowerCase()]
  find("main").dispatchEvent(new KeyboardEvent("keydown", { key, code, shiftKey, bubbles: true }))
  await settle()
}

var hold = (key, seconds) => repeat(seconds, 30, () => press(key))
var dial = rate => slide("Lamp rate", rate)
var brake = notches => slide("Brake notches", notches)

function filling(selector) {
  const canvas = find(selector)
  return { canvas, box: [0, 0, canvas.width, canvas.height] }
}

// The square round the spokes of the wheel with that number.
function onTheFloor(wheel) {
  const [shop, bay] = ["#shop", `#stand-${wheel - 1}`].map(it => find(it).getBoundingClientRect())
  const scale = Math.min(bay.width / 226, (bay.height - 46) / 188)
  const [x, y] = [bay.x - shop.x + bay.width / 2, bay.bottom - shop.y - 46 - 84 * scale]
  return { canvas: find("#shop"), box: [x - 61 * scale, y - 61 * scale, 122 * scale, 122 * scale] }
}

var linear = Array.from({ length: 256 }, (_, level) =>
  level <= 10 ? level / 255 / 12.92 : ((level / 255 + 0.055) / 1.055) ** 2.4)

// Where a canvas is clear, its dark panel shows through.
function luminances({ canvas, box }) {
  const { data } = canvas.getContext("2d").getImageData(...box)
  const levels = new Float32Array(data.length / 4)
  for (let at = 0; at < data.length; at += 4) {
    const opacity = data[at + 3] / 255, panel = 27 * (1 - opacity) + 0.5
    levels[at / 4] = 0.2126 * linear[data[at] * opacity + panel | 0]
      + 0.7152 * linear[data[at + 1] * opacity + panel | 0]
      + 0.0722 * linear[data[at + 2] * opacity + panel | 0]
  }
  return levels
}

// How many times a level swings by 0.1, each time the other way. Two of those are a flash.
function swings(levels, from, to) {
  let count = 0, way = 0, low = levels[from], high = low
  for (let at = from; at < Math.min(to, levels.length); at++) {
    const level = levels[at]
    low = Math.min(low, level)
    high = Math.max(high, level)
    const hasRisen = way <= 0 && level - low >= 0.1
    if (hasRisen || (way >= 0 && high - level >= 0.1)) {
      count++
      way = hasRisen ? 1 : -1
      low = high = level
    }
  }
  return count
}

// The most that any pixel flashes in any second.
function mostFlashes(frames) {
  const levels = new Float32Array(frames.length)
  let most = 0
  for (let pixel = 0; pixel < frames[0].length; pixel++) {
    for (let at = 0; at < frames.length; at++) levels[at] = frames[at][pixel]

    // A stretch that has too few swings has no second with more.
    for (let from = 0; from < frames.length; from += 10) {
      if (swings(levels, from, from + 10 + frameRate) < 2 * most + 2) continue
      for (let at = from; at < from + 10; at++) {
        most = Math.max(most, swings(levels, at, at + frameRate + 1) >> 1)
      }
    }
  }
  return most
}

// Films some places from a second before a move until a second and a half after it.
async function flashesOf(places, move) {
  films = places.map(place => ({ ...place, frames: [] }))
  await wait(1)
  await move()
  await wait(1.5)
  return films.splice(0).map(film => mostFlashes(film.frames))
}

var places = selector => findAll(selector).map(it => it.getBoundingClientRect().toJSON())

// The words of each match that goes past its panel's padding, and whatever scrolls sideways.
function spills(selector) {
  const crossing = findAll(selector).filter(element => {
    const words = new Range()
    words.selectNodeContents(element)
    const panel = element.closest(".panel"), edges = panel.getBoundingClientRect()
    const padding = parseFloat(getComputedStyle(panel).paddingLeft) - 1
    return [words, element].map(it => it.getBoundingClientRect())
      .some(box => box.left < edges.left + padding || box.right > edges.right - padding)
  })
  const scrolling = findAll("html, .panel, .findings").filter(it => it.scrollWidth > it.clientWidth)
  return [
    ...crossing.map(it => `"${it.textContent}" is cut off`),
    ...scrolling.map(it => `${it.className || "the page"} scrolls sideways`),
  ]
}

function reword(selector, words) {
  for (const element of findAll(selector)) {
    document.createTreeWalker(element, NodeFilter.SHOW_TEXT, text => +(text.data != ""))
      .nextNode().data = words
  }
}

var photo

// Takes in a picture of the screen, for `colorAt` to read.
async function develop(png) {
  const image = Object.assign(new Image(), { src: `data:image/png;base64,${png}` })
  await image.decode()
  photo = new OffscreenCanvas(image.width, image.height).getContext("2d")
  photo.drawImage(image, 0, 0)
}

var colorAt = (x, y) => [...photo.getImageData(x, y, 1, 1).data.slice(0, 3)]

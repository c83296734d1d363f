// chromium.py puts these in reach of all the JavaScript that a script runs on the page.
const one = selector => document.querySelector(selector)
const all = selector => [...document.querySelectorAll(selector)]
const find = (selector, text) => all(selector).find(it => it.textContent.trim() == text)

const sleep = ms => new Promise(resolve => setTimeout(resolve, ms))
const until = async is_done => { while (!is_done()) await new Promise(requestAnimationFrame) }

// Waits until the page has brought its elements up to date, and no longer.
const drawn = () => scheduler.postTask(() => {}, { priority: "user-blocking" })

const letter = sign => {
  one("#sign").value = sign
  one("#sign").dispatchEvent(new InputEvent("input", { bubbles: true }))
}

const press = async (selector, text) => { find(selector, text).click(); await drawn() }

const holdUp = async sign => {
  letter(sign)
  await drawn()
  one("#hold-up").click()
  await drawn()
}

// The milliseconds from the start of a step until the page has been laid out again.
const timed = async step => {
  await sleep(50)
  const start = performance.now()
  step()
  await scheduler.postTask(() => document.body.offsetHeight)
  return performance.now() - start
}

// Runs in the page before its own script, and gives every script's `inPage` these helpers.
window.page = {
  async frames(count) {
    for (let i = 0; i < count; i++) await new Promise(requestAnimationFrame)
  },

  // Asks at each frame until the answer is true or the time is up, and gives the last answer.
  async until(ask, limitMs = Infinity) {
    const deadline = Date.now() + limitMs
    while (!ask() && Date.now() < deadline) await page.frames(1)
    return ask()
  },

  // Lets the page finish what it's doing.
  settle: () => scheduler.postTask(() => {}, { priority: "background" }),

  // The button or the scrap that has this name, such as "Hint" or "Take 3".
  control(name) {
    const found = [...document.querySelectorAll("button, [role=slider]")].find(
      it => (it.ariaLabel ?? it.textContent.trim()) === name,
    )
    if (!found) throw new Error(`nothing is named ${name}`)
    return found
  },

  async press(name) {
    const control = page.control(name)
    control.focus()
    control.click()
    await page.frames(1)
    await page.settle()
  },

  // Where a control is in the window, once the page has been drawn.
  async middleOf(name) {
    await page.frames(1)
    const box = page.control(name).getBoundingClientRect()
    return { x: box.x + box.width / 2, y: box.y + box.height / 2 }
  },

  // Each file that the page offers is kept here, and isn't written to the disk.
  downloads: [],
}

{
  let contents
  URL.createObjectURL = blob => {
    contents = blob
    return "blob:kept"
  }

  HTMLAnchorElement.prototype.click = function () {
    page.downloads.push(new File([contents], this.download))
  }
}

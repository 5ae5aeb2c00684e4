// What the scripts do on the page.
window.controls = {
  loaded: new Promise(resolve => {
    const observer = new MutationObserver(() => document.querySelector("main") && resolve())
    observer.observe(document, { childList: true, subtree: true })
  }),

  buttons: () => new Map(
    [...document.querySelectorAll("button:enabled, [role=button]")]
      .map(button => [button.getAttribute("aria-label") ?? button.textContent.trim(), button])
  ),

  texts: selector => [...document.querySelectorAll(selector)].map(it => it.textContent.trim()),

  // Resolves once `condition` is true, and fails if that takes over a minute.
  async until(condition) {
    for (const end = Date.now() + 60000; !condition(); ) {
      if (Date.now() > end) throw new Error(`It never came true that ${condition}`)
      await new Promise(resolve => setTimeout(resolve, 20))
    }
  },

  // Lets the page draw after each.
  async pressEach(labels) {
    for (const label of labels) {
      this.press(label)
      await scheduler.postTask(() => {})
    }
  },

  press(label) {
    const button = this.buttons().get(label)
    if (!button) throw new Error(`There's no button "${label}" to press`)
    button.dispatchEvent(new MouseEvent("click", { bubbles: true }))
  },
}

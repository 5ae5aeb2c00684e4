// What the sound tests do on the page.
window.controls = {
  loaded: new Promise(resolve => {
    const observer = new MutationObserver(() => document.querySelector("main") && resolve())
    observer.observe(document, { childList: true, subtree: true })
  }),

  buttons: () => new Map(
    [...document.querySelectorAll("button:enabled, [role=button]")]
      .map(button => [button.getAttribute("aria-label") ?? button.textContent.trim(), button])
  ),

  press(label) {
    const button = this.buttons().get(label)
    if (!button) throw new Error(`There's no button "${label}" to press`)
    button.dispatchEvent(new MouseEvent("click", { bubbles: true }))
  },
}

@import "stet/look";

/* The build works out the page's colors from this one. `stet doc PAGE-PARTS.look` has the other settings, and the classes. */
@palette { color: #1e4b9c }

/* The app is used outdoors, on a phone, with one hand, so its text and controls are large. */
:root { --font-size: 16px; --radius: 12px; --coach-yellow: #fcc419; --on-yellow: #16233d }

button, .button, select, input:not([type=checkbox], [type=radio]) { min-height: 2.75rem }
button.icon, .button.icon { min-width: 2.75rem }

/* The screens set their own gaps. A list's small print wraps, since it holds names and times. */
main section { border-top: 0; padding-top: 0 }
main :where(p, h2) { margin: 0 }
main :where(p, h2, h3) { overflow-wrap: anywhere }
.list small { white-space: normal; overflow-wrap: anywhere }
.list > li { align-items: center; gap: .75rem }

/* For a screen that reads best at a phone's width. */
.column { width: 100%; max-width: 44rem; margin-inline: auto; gap: 1.5rem }

.refusal { margin: 4rem auto; max-width: 30rem }
.refusal h1 { font-size: 1.25rem }

.sign-in { width: 100%; max-width: 24rem; margin-inline: auto }
.signed-out { visibility: hidden }
.sign-in-again { width: 26rem; border: 0; background: none; box-shadow: none }
.sign-in-again[open] { display: grid; gap: 1rem }
.sign-in-again > .row { order: -1 }
.sign-in-again::backdrop { background: var(--background) }
fieldset[name=code] { display: contents }

@import "stet/look";

/* The build works out the page's colors from this one. `stet doc PAGE-PARTS.look` has the other settings, and the classes. */
@palette { color: #4f46b8; gray: warm }

:root {
  --radius: 12px;
  --font-size: 16px;
  --font-heading: Charter, "Bitstream Charter", "Iowan Old Style", Cambria, Georgia, serif;
}

.account { flex-wrap: nowrap; --gap: .25rem }
.account > a { display: flex; align-items: center; gap: .5rem; color: inherit; text-decoration: none }

.sign-in { width: 100%; max-width: 24rem; margin-inline: auto }
.signed-out { visibility: hidden }
.sign-in-again { width: 26rem; border: 0; background: none; box-shadow: none }
.sign-in-again[open] { display: grid; gap: 1rem }
.sign-in-again > .row { order: -1 }
.sign-in-again::backdrop { background: var(--background) }
fieldset[name=code] { display: contents }

.join-code { font: 600 2.25rem/1.2 ui-monospace, monospace; letter-spacing: .06em; white-space: nowrap }

/* Options avoid red and green, which would hint at wrong and right. */
.option-0 { --option: #2f6fd0 }
.option-1 { --option: #b45f06 }
.option-2 { --option: #9a4bc0 }
.option-3 { --option: #0e7f93 }
.option-4 { --option: #bd3f83 }
.option-5 { --option: #667085 }
.letter { display: inline-grid; flex: none; place-items: center; width: 2em; height: 2em; border-radius: 30%; background: var(--option); color: white; font-weight: 700; line-height: 1 }

/* What the teacher wrote keeps its spaces, since in a program they matter. The dialog quotes a draft that's to be deleted. */
.prompt, .option-text, .explanation, dialog.confirm > p { white-space: pre-wrap; overflow-wrap: anywhere }
.prompt { font-family: var(--font-heading) }

/* Inside these, a paragraph is a line of a compact layout, which has its own gaps. */
:is(li, article, .stack) p { margin-block: 0 }

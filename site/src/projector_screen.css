/* Everything here is sized in em, so that it grows with the screen. */
.projector { display: grid; grid-template: auto 1fr auto / minmax(0, 1fr); min-height: 100dvh; font-size: clamp(1rem, 1.7vw, 2.4rem) }
header, footer { display: flex; flex-wrap: wrap; align-items: center; gap: .5em 1em; padding: .6em 1.5em }
header { font-size: .8em }
.progress { flex: 1 1 20em; max-width: 30em; margin-inline: auto }
footer { position: sticky; bottom: 0; justify-content: end; border-top: 1px solid var(--border); background: var(--background) }
footer p { margin: 0 auto 0 0 }
footer :global(button) { padding: .5em 1em; height: auto; font-size: .8em }

main { display: grid; gap: 1em; align-content: center; padding: .5em 2em 1em }
.question { font-size: 1.45em; line-height: 1.2; text-wrap: pretty }
ul { padding: 0; list-style: none }
li { margin: 0 }

.lobby { display: grid; justify-items: center; font-size: 1.3em }
.lobby p { margin: 0 }
.lobby .join-code { color: var(--primary-text); font-size: min(5em, 14vw) }

.halves { display: grid; grid-template-columns: repeat(auto-fit, minmax(min(20em, 100%), 1fr)); gap: 1em 2em; align-items: start }
.options { display: grid; gap: .5em }
.options li { display: flex; align-items: center; gap: .75em; padding: .5em .7em; border: 1px solid var(--border); border-radius: var(--radius); background: var(--card); overflow-wrap: anywhere }
.groups { display: grid; grid-template-columns: repeat(auto-fill, minmax(13em, 1fr)); gap: .4em; font-size: .85em }
.groups li { display: flex; align-items: center; gap: .6em; padding: .4em .7em; border-radius: var(--radius); background: color-mix(in srgb, var(--primary) 11%, var(--card)); overflow-wrap: anywhere }
.groups b { flex: none; min-width: 1.2em; color: var(--primary-text); font-size: 1.2em }
.pools h2 { margin: .5em 0 .15em; color: var(--primary-text); font-size: 1em; line-height: 1.15; overflow-wrap: anywhere }
.pools h2:first-child { margin-top: 0 }
.pools ul { margin: 0 }
.question.compact { margin: 0; font-size: 1.15em }
.at-tables { font-size: .9em; line-height: 1.2 }
.at-tables .options { margin: 0 }
.at-tables .groups { grid-template-columns: repeat(auto-fill, minmax(min(15em, 100%), 1fr)) }
.at-tables .groups li { padding-block: .3em }

.results { font-size: .8em }
.results :global(li) { padding-block: .4em }

@media (min-width: 60rem) {
  .results { grid-template-columns: 3fr 2fr }
  .at-tables { grid-template-columns: 2fr 3fr }
}

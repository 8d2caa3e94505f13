.editor { max-width: 48rem }
.add-option { justify-self: start; align-self: start }

.option-fields { display: grid; grid-template-columns: auto 1fr auto auto; gap: .5rem .75rem; align-items: start; padding: .75rem; border: 1px solid var(--border); border-radius: var(--radius); background: var(--card) }
.option-fields.correct { border-color: var(--success); background: color-mix(in srgb, var(--success) 7%, var(--card)) }
.option-fields > .stack { --gap: .5rem }
.option-fields > label { margin-top: .45rem }
.option-fields > :global(.letter) { margin-top: .2rem }
.option-fields :global(input:not([type=radio])) { width: 100% }

.misunderstanding { display: grid; grid-template-columns: auto 1fr; gap: 0 .5rem; align-items: baseline }

@media (max-width: 36rem) {
  .option-fields { grid-template-columns: auto 1fr auto }
  .option-fields > .stack { grid-area: 2 / 1 / 3 / -1 }
  .misunderstanding { grid-template-columns: 1fr }
}

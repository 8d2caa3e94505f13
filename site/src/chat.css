.chat { --gap: .4rem }
.chat form { flex-wrap: nowrap; align-items: start }
.chat form > div { flex: 1 }
.chat input { width: 100% }

.messages { display: grid; gap: .35rem; max-height: 16rem; overflow-y: auto }
.messages p { justify-self: start; max-width: 85%; margin: 0; padding: .35rem .75rem; border: 1px solid var(--border); border-radius: var(--radius); background: var(--card); overflow-wrap: anywhere }
.messages small { display: block; font-size: .75rem; font-weight: 600 }
.messages .mine { justify-self: end; border-color: transparent; background: var(--primary); color: var(--primary-foreground) }
.messages .mine small { color: inherit }

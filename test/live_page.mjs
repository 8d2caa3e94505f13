// Stands in for an open page, since 151 browsers don't fit in a test. It sends the long polls that
// `Server.follow_changes` was seen to send from Chromium, and keeps each query's latest result.
import assert from "node:assert/strict"
import { setTimeout as sleep } from "node:timers/promises"

// A poll is held for 25 seconds, so a change that failed to wake one would take longer than this.
const patience = 15_000

export class LivePage {
  shown = {}
  #person
  #queries = new Map()
  #poll = new AbortController()
  #isClosed = false
  #failure

  // `queries` has the arguments for each, by its name.
  constructor(person, queries) {
    this.#person = person
    for (const [name, args] of Object.entries(queries)) this.follow(name, args)
    this.#run().catch(failure => (this.#failure = failure))
  }

  follow(name, args) {
    delete this.shown[name]
    this.#queries.set(name, { args, digest: "none" })
    this.#poll.abort()
  }

  close() {
    this.#isClosed = true
    this.#poll.abort()
  }

  // Waits until `check`, which asserts something about a query's result, passes.
  async until(name, check) {
    for (const start = performance.now(); ; await sleep(10)) {
      if (this.#failure) throw this.#failure
      try {
        assert.ok(name in this.shown, "nothing has arrived")
        check(this.shown[name])
        return this.shown[name]
      } catch (cause) {
        if (performance.now() - start < patience) continue
        throw new Error(`${name} is out of date on ${this.#person.name}'s page`, { cause })
      }
    }
  }

  async #run() {
    let stamp = "none"
    while (!this.#isClosed) {
      const { signal } = (this.#poll = new AbortController())
      const queries = [...this.#queries]
      const parts = await this.#send(queries, stamp, signal).catch(failure => {
        if (!signal.aborted) throw failure
      })
      if (signal.aborted) continue

      stamp = parts.shift()
      assert.equal(parts.length, queries.length)
      for (const [i, [name, query]] of queries.entries()) {
        if (parts[i] === "204") continue
        const changed = parts[i].match(/^200 (\w+) ([^]*)$/)
        assert.ok(changed, `${name} gave ${this.#person.name} ${parts[i]}`)

        // A long result may come as a patch. A real page applies it, and this asks for the whole.
        const isPatch = changed[2] < " "
        query.digest = isPatch ? "none" : changed[1]
        if (!isPatch) this.shown[name] = JSON.parse(changed[2])
      }
    }
  }

  async #send(queries, stamp, signal) {
    const listed = queries.map(([name, { args, digest }]) =>
      [`/_calls/${name}`, JSON.stringify(args), digest].map(encodeURIComponent).join(" "),
    )
    const headers = {
      ...this.#person.headers,
      prefer: "wait=25",
      "stet-owner": this.#person.headers.cookie.match(/stet-who=(\w+)/)[1],
      "stet-queries": listed.join(","),
      "stet-stamp": stamp,
      "stet-unattended": "1",
    }
    const reply = await fetch(`http://127.0.0.1:${process.env.PORT}/_calls/live`, {
      method: "POST",
      headers,
      signal,
    })
    const body = await reply.text()
    assert.equal(reply.status, 200, `a poll gave ${this.#person.name} ${reply.status}: ${body}`)
    return body.split("\x1e")
  }
}

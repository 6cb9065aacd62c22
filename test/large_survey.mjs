#!/usr/bin/env node
// Gives the built server a survey that's far larger than one association's, and compares its pooled
// counts with sums that are worked out here. It then floods one community with tallies, and
// finishes the survey while more are arriving.
import assert from "node:assert/strict"
import { spawn } from "node:child_process"
import { once } from "node:events"
import { setTimeout as sleep } from "node:timers/promises"

const [communityCount, talliesEach, settingCount] = [200, 10, 20]
const generations = ["grandparents", "parents", "children"]
const login = { email: "carmen@example.com", password: "a-long-password" }
let cookie = ""
let round = 1

function post(name, args) {
  return fetch(`${process.env.URL}/_calls/${name}`, {
    method: "POST",
    headers: { "content-type": "application/json", origin: process.env.URL, cookie },
    body: JSON.stringify(args),
  })
}

async function call(name, args = {}) {
  const reply = await post(name, args)
  const text = await reply.text()
  assert.ok(reply.ok, `${name} got ${reply.status}: ${text}`)
  cookie ||= reply.headers.getSetCookie().map(line => line.split(";")[0]).join("; ")
  return text && JSON.parse(text)
}

async function waitForServer() {
  for (let tries = 0; tries < 300; tries++) {
    if (await fetch(`${process.env.URL}/healthz`).then(reply => reply.ok, () => false)) return
    await sleep(100)
  }
  assert.fail("the server didn't start")
}

let seed = 1
const below = limit => (seed = (seed * 48271) % 2147483647) % limit
const perGeneration = valueFor => Object.fromEntries(generations.map(it => [it, valueFor(it)]))
const noCounts = () => perGeneration(() => ({ asked: 0, speakers: 0 }))

// Most boxes are blank, so that some communities lack a generation in some settings.
function randomEntry(settingIds) {
  const asked = perGeneration(() => 1 + below(9999))
  const answers = settingIds.map((setting_id, row) => ({
    setting_id,
    speakers: perGeneration(it => (row === 0 || below(4) === 0 ? below(asked[it] + 1) : null)),
  }))
  return { group: "Some families", day: "2020-05-01", asked, answers, were_willing: true }
}

// Adds one community's answers in a setting to the sums, if it has all three generations there.
function addUp(sums, entries, row) {
  const answered = it => entries.filter(entry => entry.answers[row].speakers[it] !== null)
  if (generations.some(it => answered(it).length === 0)) return
  for (const it of generations) {
    for (const entry of answered(it)) {
      sums[it].asked += entry.asked[it]
      sums[it].speakers += entry.answers[row].speakers[it]
    }
  }
}

async function runSurvey() {
  await call("account/sign_in", login)
  const settingIds = []
  for (let i = 0; i < settingCount; i++) {
    settingIds.push(await call("setting_list/add", { label: { name: `Setting ${i}`, symbol: "talk" } }))
  }

  const expected = settingIds.map(noCounts)
  for (let i = 0; i < communityCount; i++) {
    const community_id = await call("communities/add", { place: { name: `Village ${i}` } })
    const entries = Array.from({ length: talliesEach }, () => randomEntry(settingIds))
    await Promise.all(entries.map(entry => call("tallies/add", { round, community_id, entry })))
    expected.forEach((sums, row) => addUp(sums, entries, row))
  }

  console.time("the pooled slopes")
  const pooled = await call("figures/pooled")
  console.timeEnd("the pooled slopes")
  assert.deepEqual(pooled.map(setting => setting.pooled.counts), expected)
  assert.ok(pooled[1].pooled.communities < communityCount, "no community was left out")

  console.time("the spreadsheet")
  assert.equal((await call("figures/of_every_setting"))[0].communities.length, communityCount)
  console.timeEnd("the spreadsheet")
  return settingIds
}

// Many callers report at once, until they're refused. Without a limit, 100,000 tallies take a few
// seconds to send, and are more than any query for figures has the memory for.
async function flood(settingIds) {
  const community_id = await call("communities/add", { place: { name: "Flooded" } })
  const ones = perGeneration(() => 1)
  const answers = settingIds.map(setting_id => ({ setting_id, speakers: ones }))
  const entry = { ...randomEntry([]), answers }
  let accepted = 0
  async function reportUntilRefused() {
    while (accepted < 100_000) {
      const reply = await post("tallies/add", { round, community_id, entry })
      const text = await reply.text()
      if (!reply.ok) return assert.match(text, /as many tallies as it can hold/)
      accepted++
    }
  }

  await Promise.all(Array.from({ length: 32 }, reportUntilRefused))
  await call("figures/of_every_setting")
  const listed = await call("tallies/list", { community_id })
  assert.deepEqual([accepted, listed.length], [2000, 2000])

  // Removing a tally makes room for another.
  await call("tallies/remove", { seen: listed[0].version })
  await call("tallies/add", { round, community_id, entry })
}

// Each tally is either in the figures as soon as the survey is finished, or refused.
async function finishInARush(settingIds) {
  const community_id = await call("communities/add", { place: { name: "Late" } })
  console.time("the confirmation")
  const named_ids = (await call("finishing/missing", { round })).map(community => community.id)
  console.timeEnd("the confirmation")
  const coverage = await call("figures/coverage")
  assert.deepEqual(named_ids, coverage.filter(it => it.slopes_entered < settingCount).map(it => it.id))

  let accepted = 0
  async function reportUntilRefused() {
    for (;;) {
      const reply = await post("tallies/add", { round, community_id, entry: randomEntry(settingIds) })
      const text = await reply.text()
      if (!reply.ok) return assert.match(text, /is finished, so no tally/)
      accepted++
    }
  }

  async function finish() {
    await call("tallies/add", { round, community_id, entry: randomEntry(settingIds) })
    accepted++
    console.time("finishing")
    await call("finishing/finish", { round, named_ids })
    console.timeEnd("finishing")
    return call("figures/pooled")
  }

  const [atFirst] = await Promise.all([finish(), ...Array.from({ length: 8 }, reportUntilRefused)])
  assert.deepEqual(await call("figures/pooled"), atFirst)
  assert.equal((await call("tallies/list", { community_id })).length, accepted)
}

const server = spawn(process.env.PROGRAM, {
  env: { ...process.env, ADMIN_EMAIL: login.email, ADMIN_PASSWORD: login.password },
  stdio: "ignore",
  timeout: 300_000,
})
const stopped = once(server, "exit")
try {
  await waitForServer()
  const settingIds = await runSurvey()
  await flood(settingIds)
  await finishInARush(settingIds)
} finally {
  server.kill()
  await stopped
}

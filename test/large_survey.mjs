#!/usr/bin/env node
// Gives the built server a survey that's far larger than one association's, and compares its pooled
// counts, and each district's, with sums that are worked out here. It then floods one community
// with tallies, and finishes the round while more are arriving. Last, it repeats the survey and
// compares the rounds.
import assert from "node:assert/strict"
import { spawn } from "node:child_process"
import { once } from "node:events"
import { setTimeout as sleep } from "node:timers/promises"

const [communityCount, talliesEach, settingCount, districtCount] = [200, 10, 20, 7]
const generations = ["grandparents", "parents", "children"]
const login = { email: "carmen@example.com", password: "a-long-password" }
let cookie = ""
let round = 1
let day = "2020-05-01"
const firstEntries = new Map() // by community id

function post(name, args) {
  return fetch(`${process.env.URL}/_calls/${name}`, {
    method: "POST",
    headers: { "content-type": "application/json", origin: process.env.URL, cookie },
    body: JSON.stringify(args),
  })
}

async function call(name, args = {}) {
  const reply = await post(name, args)
  const text = await reply.text()
  assert.ok(reply.ok, `${name} got ${reply.status}: ${text}`)
  cookie ||= reply.headers.getSetCookie().map(line => line.split(";")[0]).join("; ")
  return text && JSON.parse(text)
}

async function waitForServer() {
  for (let tries = 0; tries < 300; tries++) {
    if (await fetch(`${process.env.URL}/healthz`).then(reply => reply.ok, () => false)) return
    await sleep(100)
  }
  assert.fail("the server didn't start")
}

let seed = 1
const below = limit => (seed = (seed * 48271) % 2147483647) % limit
const perGeneration = valueFor => Object.fromEntries(generations.map(it => [it, valueFor(it)]))
const noCounts = () => perGeneration(() => ({ asked: 0, speakers: 0 }))

// Most boxes are blank, so that some communities lack a generation in some settings.
function randomEntry(settingIds) {
  const asked = perGeneration(() => 1 + below(9999))
  const answers = settingIds.map((setting_id, row) => ({
    setting_id,
    speakers: perGeneration(it => (row === 0 || below(4) === 0 ? below(asked[it] + 1) : null)),
  }))
  return { group: "Some families", day, asked, answers, were_willing: true }
}

const answered = (entries, row, it) => entries.filter(entry => entry.answers[row].speakers[it] !== null)
const hasEntered = (entries, row) => generations.every(it => answered(entries, row, it).length > 0)

// Adds one community's answers in a setting to the sums, if it has all three generations there.
function addUp(sums, entries, row) {
  if (!hasEntered(entries, row)) return
  for (const it of generations) {
    for (const entry of answered(entries, row, it)) {
      sums[it].asked += entry.asked[it]
      sums[it].speakers += entry.answers[row].speakers[it]
    }
  }
}

async function reportSome(community_id, settingIds) {
  const entries = Array.from({ length: talliesEach }, () => randomEntry(settingIds))
  await Promise.all(entries.map(entry => call("tallies/add", { round, community_id, entry })))
  return entries
}

async function runSurvey() {
  await call("account/sign_in", login)
  const settingIds = []
  for (let i = 0; i < settingCount; i++) {
    settingIds.push(await call("setting_list/add", { label: { name: `Setting ${i}`, symbol: "talk" } }))
  }

  const expected = settingIds.map(noCounts)
  const inDistrict = Array.from({ length: districtCount }, () => settingIds.map(noCounts))
  for (let i = 0; i < communityCount; i++) {
    const place = { name: `Village ${i}`, district: `District ${i % districtCount}` }
    const community_id = await call("communities/add", { place })
    const entries = await reportSome(community_id, settingIds)
    firstEntries.set(community_id, entries)
    expected.forEach((sums, row) => addUp(sums, entries, row))
    inDistrict[i % districtCount].forEach((sums, row) => addUp(sums, entries, row))
  }

  console.time("the pooled slopes")
  const pooled = await call("figures/pooled")
  console.timeEnd("the pooled slopes")
  assert.deepEqual(pooled.map(setting => setting.pooled.counts), expected)
  assert.ok(pooled[1].pooled.communities < communityCount, "no community was left out")

  console.time("every district's slopes")
  const districts = await call("districts/list")
  for (const [i, sums] of inDistrict.entries()) {
    const { id } = districts.find(it => it.name === `District ${i}`)
    assert.deepEqual((await call("figures/pooled", { asked: id })).map(it => it.pooled.counts), sums)
  }
  console.timeEnd("every district's slopes")

  console.time("the spreadsheet")
  assert.equal((await call("figures/of_every_setting"))[0].communities.length, communityCount)
  console.timeEnd("the spreadsheet")
  return settingIds
}

// Many callers report at once, until they're refused. Without a limit, 100,000 tallies take a few
// seconds to send, and are more than any query for figures has the memory for.
async function flood(community_id, settingIds) {
  const ones = perGeneration(() => 1)
  const answers = settingIds.map(setting_id => ({ setting_id, speakers: ones }))
  const entry = { ...randomEntry([]), answers }
  let accepted = 0
  async function reportUntilRefused() {
    while (accepted < 100_000) {
      const reply = await post("tallies/add", { round, community_id, entry })
      const text = await reply.text()
      if (!reply.ok) return assert.match(text, /as many tallies as it can hold/)
      accepted++
    }
  }

  await Promise.all(Array.from({ length: 32 }, reportUntilRefused))
  await call("figures/of_every_setting")
  const listed = await call("tallies/list", { community_id })
  assert.deepEqual([accepted, listed.length], [2000, 2000])

  // Removing a tally makes room for another.
  await call("tallies/remove", { seen: listed[0].version })
  await call("tallies/add", { round, community_id, entry })
}

// Each tally is either in the figures as soon as the round is finished, or refused.
async function finishInARush(settingIds) {
  const community_id = await call("communities/add", { place: { name: "Late" } })
  console.time("the confirmation")
  const named_ids = (await call("finishing/missing", { round })).map(community => community.id)
  console.timeEnd("the confirmation")
  const coverage = await call("figures/coverage")
  assert.deepEqual(named_ids, coverage.filter(it => it.slopes_entered < settingCount).map(it => it.id))

  let accepted = 0
  async function reportUntilRefused() {
    for (;;) {
      const reply = await post("tallies/add", { round, community_id, entry: randomEntry(settingIds) })
      const text = await reply.text()
      if (!reply.ok) return assert.match(text, /is finished, so no tally/)
      accepted++
    }
  }

  async function finish() {
    await call("tallies/add", { round, community_id, entry: randomEntry(settingIds) })
    accepted++
    console.time("finishing")
    await call("finishing/finish", { round, named_ids })
    console.timeEnd("finishing")
    return call("figures/pooled")
  }

  const [atFirst] = await Promise.all([finish(), ...Array.from({ length: 8 }, reportUntilRefused)])
  assert.deepEqual(await call("figures/pooled"), atFirst)
  assert.equal((await call("tallies/list", { community_id })).length, accepted)
}

// The community that was full in round 1 takes as many again.
async function repeatSurvey(floodedId, settingIds) {
  const firstPools = await call("figures/pooled")
  day = (await call("rounds/one")).finished_on
  await Promise.all(Array.from({ length: 8 }, () => call("rounds/start_next", { after: 1 })))
  round = (await call("rounds/one")).number
  assert.equal(round, 2)

  const expected = settingIds.map(() => ({ earlier: noCounts(), later: noCounts() }))
  for (const [community_id, earlier] of firstEntries) {
    const later = await reportSome(community_id, settingIds)
    expected.forEach((sums, row) => {
      if (!hasEntered(earlier, row) || !hasEntered(later, row)) return
      addUp(sums.earlier, earlier, row)
      addUp(sums.later, later, row)
    })
  }

  const { settings } = await call("comparison/between")
  assert.deepEqual(settings.map(setting => setting.pooled), expected)
  assert.ok(settings[1].left_out.length > 2, "every village entered in both rounds")

  await flood(floodedId, settingIds)
  console.time("the comparison")
  assert.equal((await call("comparison/between")).settings[0].compared.length, communityCount + 1)
  console.timeEnd("the comparison")
  assert.deepEqual(await call("figures/pooled", { chosen: 1 }), firstPools)
}

const server = spawn(process.env.PROGRAM, {
  env: { ...process.env, ADMIN_EMAIL: login.email, ADMIN_PASSWORD: login.password },
  stdio: "ignore",
  timeout: 300_000,
})
const stopped = once(server, "exit")
try {
  await waitForServer()
  const settingIds = await runSurvey()
  const floodedId = await call("communities/add", { place: { name: "Flooded" } })
  await flood(floodedId, settingIds)
  await finishInARush(settingIds)
  await repeatSurvey(floodedId, settingIds)
} finally {
  server.kill()
  await stopped
}

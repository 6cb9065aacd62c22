// These scenes call the server directly, as anyone could.
import tasks
import server/scenarios { anonymous, kill, start, wait }
import ./communities { add_community, teacher_in }
import ./entry { Answer }
import ./main { play }
import ./people { invited }
import ./sheet { per }
import ./survey { Survey, blank, report, start_survey }

with scenarios

fn usual_entry(survey: Survey) -> Entry { survey.entry(per(5, 6, 7), per(5, 3, 1)) }

fn shown(survey: Survey, id: Str) -> ShownTally {
  survey.carmen.send(Server.tallies.one(survey.amaru, id))
}

fn tally_count(survey: Survey) -> Int { survey.carmen.send(Server.tallies.list(survey.amaru)).size }

test "a tally reads back as it was reported, with its blanks and zeros apart" {
  play(() => {
    survey = start_survey()
    entry = survey.entry(per(5, none, 7), per(5, none, 0), per(none, none, 7))
    tally = shown(survey, report(survey.ana, survey.amaru, entry))
    expect tally.entry == entry and tally.reporter == "ana"
  })
}

test "each mistake in a tally is refused, at its field" {
  play(() => {
    survey = start_survey()
    usual = usual_entry(survey)
    for (wrong, field) in [
      (Entry { ..usual, group: none }, "group"),
      (Entry { ..usual, day: none }, "day"),
      (Entry { ..usual, day: time.Date.parse("2027-03-02") }, "day"),
      (Entry { ..usual, day: time.Date.parse("0026-11-03") }, "day"),
      (Entry { ..usual, day: time.Date.parse("1999-12-31") }, "day"),
      (Entry { ..usual, were_willing: false }, "were_willing"),
      (survey.entry(per(5, 6, 7), per(5, 6, 7), per(0, 7, 0)), "answers[1].speakers.parents"),
      (survey.entry(per(5, 6, none), per(5, 6, 0)), "asked.children"),
      (survey.entry(per(5, 6, 7), blank), ""),
      (Entry { ..usual, answers: usual.answers + usual.answers }, ""),
      (Entry { ..usual, answers: [Answer { setting_id: "made-up", speakers: per(1, 1, 1) }] }, ""),
    ] {
      expect report(survey.ana, survey.amaru, wrong) fails e
        and e.kind is :invalid
        and (e.field else "") == field
    }

    expect tally_count(survey) == 0
    _ = report(survey.ana, survey.amaru, Entry { ..usual, day: time.Date.parse("2027-03-01") })
  })
}

// A scene starts at 09:00 UTC on March 1, which is four in the morning in Peru.
test "at no hour is a tally reported or corrected to a day that hasn't come in Peru" {
  play(() => {
    survey = start_survey()
    usual = usual_entry(survey)
    id = report(survey.ana, survey.amaru, usual)
    for hour in 4..28 {
      for day in 1..=3 {
        entry = Entry { ..usual, day: time.Date.of(2027, 3, day) }
        change = Edit.of(shown(survey, id).entry, entry)
        status = if (day - 1) * 24 <= hour { 200 } else { 400 }
        expect survey.ana.post_call(Server.tallies.add(1, survey.amaru, entry)).status() == status
        expect survey.ana.post_call(Server.tallies.correct(survey.amaru, id, change)).status()
          == status
      }

      wait(1h)
    }
  })
}

test "an outsider can't read, add to, correct or remove a community's tallies" {
  play(() => {
    survey = start_survey()
    (amaru, usual) = (survey.amaru, usual_entry(survey))
    id = report(survey.ana, amaru, usual)
    version = shown(survey, id).version
    viacha = add_community(survey.carmen, "Viacha")
    (neighbor, _) = teacher_in(viacha, "dora")
    survey.carmen.send(Server.communities.remove_teacher(amaru, survey.ana_id))

    for (outsider, status) in [(copy neighbor, 404), (copy survey.ana, 404), (anonymous(), 401)] {
      for reply in [
        outsider.post_call(Server.tallies.list(amaru)),
        outsider.post_call(Server.tallies.one(amaru, id)),
        outsider.post_call(Server.tallies.one(viacha, id)),
        outsider.post_call(Server.tallies.settings_to_report(amaru)),
        outsider.post_call(Server.tallies.add(1, amaru, usual)),
        outsider.post_call(Server.tallies.correct(amaru, id, Edit.of(usual, usual))),
        outsider.post_call(Server.tallies.remove(Seen.of(version))),
      ] {
        expect reply.status() == status
      }
    }
  })
}

test "a colleague may read a tally, but only its reporter or a coordinator may change it" {
  play(() => {
    survey = start_survey()
    (amaru, usual) = (survey.amaru, usual_entry(survey))
    (id, (beto, _)) = (report(survey.ana, amaru, usual), teacher_in(amaru, "beto"))
    seen = beto.send(Server.tallies.one(amaru, id))
    correcting =
      Server.tallies.correct(amaru, id, Edit.of(usual, Entry { ..usual, group: "Grade 4" }))
    expect seen.entry == usual and not seen.may_change
    expect beto.send(correcting) fails e and e.kind is :forbidden
    expect beto.send(Server.tallies.remove(Seen.of(seen.version))) fails e and e.kind is :forbidden

    expect survey.carmen.send(correcting).group == "Grade 4" and shown(survey, id).reporter == "ana"
    survey.ana.send(Server.tallies.remove(Seen.of(shown(survey, id).version)))
    expect tally_count(survey) == 0
  })
}

test "of two corrections at once, one is saved, and a late removal is refused" {
  play(() => {
    survey = start_survey()
    (amaru, usual) = (survey.amaru, usual_entry(survey))
    id = report(survey.ana, amaru, usual)
    (at_first, editors) = (shown(survey, id).version, [copy survey.ana, copy survey.carmen])
    replies = tasks.map_index(2, i => {
      change = Edit.of(usual, Entry { ..usual, group: "By editor {i}" })
      editors[i].post_call(Server.tallies.correct(amaru, id, change))
    })

    expect replies.count(reply => reply.status() == 200) == 1
    winner = replies.find_where(reply => reply.status() == 200) else never
    expect shown(survey, id).entry.group == "By editor {winner}"
    expect survey.ana.send(Server.tallies.remove(Seen.of(at_first))) fails e
      and e.code == "changed_elsewhere"
  })
}

test "a community isn't deleted from under a tally that's being reported" {
  play(() => {
    survey = start_survey()
    seen = Seen.of(survey.carmen.send(Server.communities.one(survey.amaru)))
    simulate(only: [], () => {
      statuses = tasks.map_index(2, i => if i == 0 {
        survey.ana.post_call(Server.tallies.add(1, survey.amaru, usual_entry(survey))).status()
      } else {
        survey.carmen.post_call(Server.communities.delete(seen)).status()
      })

      expect statuses.count(status => status == 200) == 1 and statuses.all(status => status < 500)
    })
  })
}

test "a tally is counted once, even if the server crashes and it's sent again" {
  play(() => {
    survey = start_survey()
    same_call = survey.ana.with_header("idempotency-key", "first-tally")
    adding = Server.tallies.add(1, survey.amaru, usual_entry(survey))
    _ = simulate(() => same_call.post_call(adding))
    id = same_call.send(adding)
    kill()
    start([])
    expect same_call.send(adding) == id and tally_count(survey) == 1
    expect shown(survey, id).entry == usual_entry(survey)
  })
}

test "a teacher who has left can't get a tally by sending an old correction again" {
  play(() => {
    survey = start_survey()
    usual = usual_entry(survey)
    id = report(survey.ana, survey.amaru, usual)
    same_call = survey.ana.with_header("idempotency-key", "correction")
    correcting = Server.tallies.correct(survey.amaru, id, Edit.of(usual, usual))
    _ = same_call.send(correcting)
    survey.carmen.send(Server.communities.remove_teacher(survey.amaru, survey.ana_id))
    expect not same_call.post_call(correcting).contains("Grade 3")
  })
}

test "a coordinator who is made a teacher can't get a tally by an old call, or a new one" {
  play(() => {
    survey = start_survey()
    (usual, (dora, dora_id)) = (usual_entry(survey), invited("dora", :coordinator))
    id = report(survey.ana, survey.amaru, usual)
    same_call = dora.with_header("idempotency-key", "correction")
    correcting = Server.tallies.correct(survey.amaru, id, Edit.of(usual, usual))
    _ = same_call.send(correcting)
    _ = survey.carmen.send(Server.people.set_role(dora_id, :teacher))
    expect not same_call.post_call(correcting).contains("Grade 3")
    expect dora.send(Server.tallies.list(survey.amaru)) fails e and e.kind is :not_found
  })
}

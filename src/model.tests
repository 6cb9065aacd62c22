// Runs generated actions on the real server and on a plain model of NOTES.md, and compares what
// each person is sent. Unlike the proofs, this takes in the store, the accounts and the JSON.
import calls { Edit, Seen }
import server/scenarios { TestClient, kill, start }
import ../share/counts { Count }
import ../share/generations { Generation, PerGeneration }
import ./communities { add_community, teacher_in }
import ./entry { Entry }
import ./figures
import ./main { play }
import ./setting_list
import ./sheet { Headcount, Speakers, per }
import ./survey { Survey, report, start_survey }
import ./tallies

type Person = carmen | ana | beto
type Village = amaru | huilloc | viacha
type Topic = meals | market
type Box = Int where 0 <= it <= 3  // Few enough that zeros and ties are common.

// A tally asks 7 grandparents, 9 parents and 11 children, so some pools have under 20. A large one
// asks four times as many, which beside a small one is exactly four fifths.
data Answers { meals: PerGeneration<Box?>, market: PerGeneration<Box?>, is_large: Bool = false }

fn Answers.asked(self) -> PerGeneration<Headcount> {
  if @is_large { per(28, 36, 44) } else { per(7, 9, 11) }
}

type Action =
  | report(Person, Village, Answers)
  | correct_latest(Person, Answers)
  | remove_latest(Person)
  | post_beto(Village, Bool)
  | retire_market(Bool)
  | finish
  | crash

type Actions = List<Action> where it.size <= 12

// ## The model

data Row { id: Text, village: Village, reporter: Person, answers: Answers }

data Model {
  rows: List<Row>,
  betos: Set<Village>,
  betos_ever: Set<Village>,
  is_market_retired: Bool,
  is_finished: Bool = false,
}

fn Answers.box(self, topic: Topic, generation: Generation) -> Box? {
  (if topic is :meals { @meals } else { @market }).among(generation)
}

fn Answers.has_any(self) -> Bool {
  Topic.all.any(topic => Generation.all.any(generation => @box(topic, generation) is not none))
}

fn Model.teaches(self, person: Person, village: Village) -> Bool {
  (person is :ana and village is :amaru) or (person is :beto and @betos.has(village))
}

// Nobody unlearns figures that they were once allowed to see.
fn Model.has_taught(self, person: Person, village: Village) -> Bool {
  @teaches(person, village) or (person is :beto and @betos_ever.has(village))
}

fn Model.may_see(self, person: Person, village: Village) -> Bool {
  person is :carmen or @teaches(person, village)
}

fn Model.may_change(self, person: Person, row: Row) -> Bool {
  not @is_finished
    and (person is :carmen or (person == row.reporter and @teaches(person, row.village)))
}

// Returns the speakers, and how many were asked.
fn Model.sum(self, villages: [Village], topic: Topic, generation: Generation) -> (Int, Int) {
  var speakers = 0, asked = 0
  for row in @rows {
    if not villages.has(row.village) { continue }
    speakers += row.answers.box(topic, generation) else continue
    asked += row.answers.asked().among(generation)
  }

  (speakers, asked)
}

// Over four fifths is over four times the rest.
fn Model.one_outweighs(self, villages: [Village], topic: Topic) -> Bool {
  villages.any(village => Generation.all.any(generation => {
    rest = villages.filter(other => other != village)
    @sum([village], topic, generation).1 > 4 * @sum(rest, topic, generation).1
  }))
}

fn Model.entered(self, topic: Topic) -> List<Village> {
  Village.all.filter(village => Generation.all.all(it => @sum([village], topic, it).1 > 0))
}

fn Model.topics(self) -> List<Topic> {
  Topic.all.filter(topic => topic is :meals or not @is_market_retired)
}

// ## The server

data Running { survey: Survey, clients: List<TestClient>, beto_id: Text, village_ids: List<Text> }

fn entry_for(survey: Survey, answers: Answers) -> Entry {
  meals: Speakers = PerGeneration(it => answers.box(:meals, it).map(box => box))
  market: Speakers = PerGeneration(it => answers.box(:market, it).map(box => box))
  survey.entry(PerGeneration(it => some(answers.asked().among(it))), meals, market)
}

fn Running.take_action(self, edit model: Model, action: Action) {
  carmen = @survey.carmen
  match action {
    :report(person, village, answers) => {
      adding = Server.tallies.add(1, @village_ids[Int(village)], entry_for(@survey, answers))
      if model.is_finished {
        expect @clients[Int(person)].send(adding) fails e and e.kind is :forbidden
      } else if model.may_see(person, village) and answers.has_any() {
        id = @clients[Int(person)].send(adding)
        model.rows.push(Row { id, village, reporter: person, answers })
      } else {
        expect @clients[Int(person)].send(adding) fails e and e.kind is :not_found | :invalid
      }
    }
    :correct_latest(person, answers) => if model.rows.pop() is some(row) {
      change = Edit.of(entry_for(@survey, row.answers), entry_for(@survey, answers))
      correcting = Server.tallies.correct(@village_ids[Int(row.village)], row.id, change)
      is_saved = @clients[Int(person)].post_call(correcting).status() == 200
      expect is_saved == (model.may_change(person, row) and answers.has_any())
      model.rows.push(if is_saved { Row { ..row, answers } } else { row })
    }
    :remove_latest(person) => if model.rows.pop() is some(row) {
      version = carmen.send(Server.tallies.one(@village_ids[Int(row.village)], row.id)).version
      reply = @clients[Int(person)].post_call(Server.tallies.remove(Seen.of(version)))
      expect (reply.status() == 200) == model.may_change(person, row)
      if reply.status() != 200 { model.rows.push(row) }
    }
    :post_beto(village, true) => {
      carmen.send(Server.communities.add_teacher(@village_ids[Int(village)], @beto_id))
      model.betos.add(village)
      model.betos_ever.add(village)
    }
    :post_beto(village, false) => {
      carmen.send(Server.communities.remove_teacher(@village_ids[Int(village)], @beto_id))
      _ = model.betos.swap_remove(village)
    }
    :retire_market(is_retired) => {
      carmen.send(Server.setting_list.set_retired(@survey.market, is_retired))
      model.is_market_retired = is_retired
    }
    :finish => if model.rows.is_empty() {
      expect @survey.finish() fails e and e.kind is :invalid
    } else {
      @survey.finish()
      model.is_finished = true
    }
    :crash => {
      kill()
      start([])
    }
  }
}

fn compare_slopes(client: TestClient, model: Model, person: Person) {
  sent = client.send(Server.figures.of_every_setting())
  expect sent.size == model.topics().size
  for i, topic in model.topics() {
    (entered, pooled) = (model.entered(topic), sent[i].setting.pooled)
    others = entered.filter(village => not model.has_taught(person, village))
    is_due = if person is :carmen {
      entered.size >= 1
    } else {
      model.is_finished and others.size >= 2 and not model.one_outweighs(others, topic)
    }

    expect (pooled is not none) == is_due
    visible = Village.all.filter(village => model.may_see(person, village))
    for generation in Generation.all {
      own = sent[i].communities.map(it => it.counts.among(generation))
      expect own.map(it => (it.speakers, it.asked))
        == visible.map(village => model.sum([village], topic, generation))

      shown = pooled else continue
      (speakers, asked) = model.sum(entered, topic, generation)
      nearest = (F64(100 * speakers) / F64(asked)).round()
      expect F64(shown.slope.among(generation))
        == if speakers > 0 { max(nearest, 1.0) } else { 0.0 }
      expect shown.counts?.among(generation)
        == if person is :carmen { some(Count { asked, speakers }) } else { none }
      expect shown.communities == entered.size
      expect shown.has_few_answers == Generation.all.any(it => model.sum(entered, topic, it).1 < 20)
    }
  }
}

fn compare_coverage(client: TestClient, model: Model, person: Person) {
  expected = Village.all.filter(village => model.may_see(person, village)).map(village => {
    reported = model.rows.filter(row => row.village == village)
    (
      reported.size,
      reported.sum(row => if row.answers.is_large { 108 } else { 27 }),
      model.topics().count(topic => model.entered(topic).has(village)),
      model.topics().size,
    )
  })

  sent = client.send(Server.figures.coverage())
  expect sent.map(it => (it.tallies, it.people_asked, it.slopes_entered, it.settings)) == expected
}

test "the server agrees with a plain model of the survey" (actions: Actions) with scenarios {
  set_time_limit(5m)
  play(() => {
    survey = start_survey()
    (huilloc, viacha) =
      (add_community(survey.carmen, "Huilloc"), add_community(survey.carmen, "Viacha"))
    (beto, beto_id) = teacher_in(huilloc, "beto")
    server = Running {
      survey,
      clients: [survey.carmen, survey.ana, beto],
      beto_id,
      village_ids: [survey.amaru, huilloc, viacha],
    }

    // These put the slopes one step from being shown to a teacher, or withheld.
    first: List<Action> = [
      :report(:carmen, :viacha, Answers {
        meals: per(3, 2, 1),
        market: per(3, 1, none),
        is_large: true,
      }),
      :report(:beto, :huilloc, Answers { meals: per(2, 2, 0), market: per(1, 0, 2) }),
    ]
    betos = Set.of([Village.huilloc])
    var model = Model { rows: [], betos, betos_ever: betos, is_market_retired: false }
    for action in first + actions + [Action.finish] {
      server.take_action(edit model, action)
      for person in Person.all {
        compare_slopes(server.clients[Int(person)], model, person)
        compare_coverage(server.clients[Int(person)], model, person)
      }
    }
  })
}

// Runs generated actions on the real server and on a plain model of NOTES.md, and compares what
// each person is sent. Unlike the proofs, this takes in the store, the accounts and the JSON.
import calls { Edit, Seen }
import server/scenarios { TestClient, kill, start }
import ../share/changes { Change }
import ../share/counts { Count }
import ../share/generations { Generation, PerGeneration }
import ./communities { add_community, teacher_in }
import ./comparison
import ./entry { Entry }
import ./figures
import ./main { play }
import ./rounds
import ./setting_list
import ./sheet { Headcount, Speakers, per }
import ./state { DistrictId, Name, Round, no_district }
import ./survey { Survey, report, set_district, start_survey }
import ./tallies
import ./finishing
import ./districts

type Person = carmen | ana | beto

table Village | title: Name {
  amaru       | "Amaru"
  huilloc     | "Huilloc"
  viacha      | "Viacha"
}

type Topic = meals | market
type Box = Int where 0 <= it <= 3  // Few enough that zeros and ties are common.

// What a coordinator may type as a district, which district that is, and how it's listed.
table Spelling | typed: Name?   | id: DistrictId | listed: Text? {
  blank        | none           | no_district    | none
  pisac        | "Pisac"        | "pisac"        | "Pisac"
  shouted      | " PISAC "      | "pisac"        | "PISAC"
  calca        | "Calca"        | "calca"        | "Calca"
  straight     | "Hatun Q'ero"  | "hatun q'ero"  | "Hatun Q'ero"
  by_phone     | "Hatun  Q’ero" | "hatun q'ero"  | "Hatun  Q’ero"
}

// A tally asks 7 grandparents, 9 parents and 11 children, so some pools have under 20. A large one
// asks four times as many, which beside a small one is exactly four fifths.
data Answers { meals: PerGeneration<Box?>, market: PerGeneration<Box?>, is_large: Bool = false }

fn Answers.asked(self) -> PerGeneration<Headcount> {
  if @is_large { per(28, 36, 44) } else { per(7, 9, 11) }
}

type Action =
  | report(Person, Village, Answers)
  | correct_latest(Person, Answers)
  | remove_latest(Person)
  | post_beto(Village, Bool)
  | retire_market(Bool)
  | set_district(Village, Spelling)
  | finish
  | start_next
  | late_calls
  | crash

type Actions = List<Action> where it.size <= 12

// ## The model

data Row { id: Text, round: Round, village: Village, reporter: Person, answers: Answers }

data Model {
  rows: List<Row>,
  betos: Set<Village>,
  betos_ever: Set<Village>,
  is_market_retired: Bool,
  spellings: List<Spelling> = [:blank, :blank, :blank],  // for each village
  round: Round = 1,
  is_finished: Bool = false,
}

// The survey as it would be if this were its only round.
fn Model.just(self, round: Round) -> Model {
  rows = @rows.filter(row => row.round == round)
  Model { ..self, rows, round, is_finished: round < @round or @is_finished }
}

fn Model.is_in(self, village: Village, district: DistrictId?) -> Bool {
  district is none or district == @spellings[Int(village)].id
}

// The first spelling of each district that they can see, unless they can see none with a name.
fn Model.choices(self, person: Person) -> List<Spelling> {
  var choices = List<Spelling>()
  for village in Village.all {
    spelling = @spellings[Int(village)]
    if @may_see(person, village) and choices.all(it => it.id != spelling.id) {
      choices.push(spelling)
    }
  }

  if choices == [Spelling.blank] { [] } else { choices }
}

fn Answers.box(self, topic: Topic, generation: Generation) -> Box? {
  (if topic is :meals { @meals } else { @market }).among(generation)
}

fn Answers.has_any(self) -> Bool {
  Topic.all.any(topic => Generation.all.any(generation => @box(topic, generation) is not none))
}

fn Model.teaches(self, person: Person, village: Village) -> Bool {
  (person is :ana and village is :amaru) or (person is :beto and @betos.has(village))
}

// Nobody unlearns figures that they were once allowed to see.
fn Model.has_taught(self, person: Person, village: Village) -> Bool {
  @teaches(person, village) or (person is :beto and @betos_ever.has(village))
}

fn Model.may_see(self, person: Person, village: Village) -> Bool {
  person is :carmen or @teaches(person, village)
}

fn Model.may_change(self, person: Person, row: Row) -> Bool {
  not @just(row.round).is_finished
    and (person is :carmen or (person == row.reporter and @teaches(person, row.village)))
}

// Returns the speakers, and how many were asked.
fn Model.sum(self, villages: [Village], topic: Topic, generation: Generation) -> (Int, Int) {
  var speakers = 0, asked = 0
  for row in @rows {
    if not villages.has(row.village) { continue }
    speakers += row.answers.box(topic, generation) else continue
    asked += row.answers.asked().among(generation)
  }

  (speakers, asked)
}

// Over four fifths is over four times the rest.
fn Model.one_outweighs(self, villages: [Village], topic: Topic) -> Bool {
  villages.any(village => Generation.all.any(generation => {
    rest = villages.filter(other => other != village)
    @sum([village], topic, generation).1 > 4 * @sum(rest, topic, generation).1
  }))
}

// Whether one that they've left gave over four times as many answers as the others together.
fn Model.past_outweighs(self, person: Person, others: [Village], topic: Topic) -> Bool {
  left = @entered(topic).filter(it => @has_taught(person, it) and not @teaches(person, it))
  left.any(village => Generation.all.any(generation => {
    @sum([village], topic, generation).1 > 4 * @sum(others, topic, generation).1
  }))
}

fn Model.entered(self, topic: Topic) -> List<Village> {
  Village.all.filter(village => Generation.all.all(it => @sum([village], topic, it).1 > 0))
}

fn Model.topics(self) -> List<Topic> {
  Topic.all.filter(topic => topic is :meals or not @is_market_retired)
}

// ## The server

data Running { survey: Survey, clients: List<TestClient>, beto_id: Text, village_ids: List<Text> }

fn entry_for(survey: Survey, answers: Answers) -> Entry {
  meals: Speakers = PerGeneration(it => answers.box(:meals, it).map(box => box))
  market: Speakers = PerGeneration(it => answers.box(:market, it).map(box => box))
  entry = survey.entry(PerGeneration(it => some(answers.asked().among(it))), meals, market)
  Entry { ..entry, day: survey.march_entry().day }
}

fn Running.take_action(self, edit model: Model, action: Action) {
  carmen = @survey.carmen
  match action {
    :report(person, village, answers) => {
      adding =
        Server.tallies.add(model.round, @village_ids[Int(village)], entry_for(@survey, answers))
      if model.is_finished {
        expect @clients[Int(person)].send(adding) fails e and e.kind is :forbidden
      } else if model.may_see(person, village) and answers.has_any() {
        id = @clients[Int(person)].send(adding)
        model.rows.push(Row { id, round: model.round, village, reporter: person, answers })
      } else {
        expect @clients[Int(person)].send(adding) fails e and e.kind is :not_found | :invalid
      }
    }
    :correct_latest(person, answers) => if model.rows.pop() is some(row) {
      change = Edit.of(entry_for(@survey, row.answers), entry_for(@survey, answers))
      correcting = Server.tallies.correct(@village_ids[Int(row.village)], row.id, change)
      is_saved = @clients[Int(person)].post_call(correcting).status() == 200
      expect is_saved == (model.may_change(person, row) and answers.has_any())
      model.rows.push(if is_saved { Row { ..row, answers } } else { row })
    }
    :remove_latest(person) => if model.rows.pop() is some(row) {
      version = carmen.send(Server.tallies.one(@village_ids[Int(row.village)], row.id)).version
      reply = @clients[Int(person)].post_call(Server.tallies.remove(Seen.of(version)))
      expect (reply.status() == 200) == model.may_change(person, row)
      if reply.status() != 200 { model.rows.push(row) }
    }
    :post_beto(village, true) => {
      carmen.send(Server.communities.add_teacher(@village_ids[Int(village)], @beto_id))
      model.betos.add(village)
      model.betos_ever.add(village)
    }
    :post_beto(village, false) => {
      carmen.send(Server.communities.remove_teacher(@village_ids[Int(village)], @beto_id))
      _ = model.betos.swap_remove(village)
    }
    :retire_market(is_retired) => {
      carmen.send(Server.setting_list.set_retired(@survey.market, is_retired))
      model.is_market_retired = is_retired
    }
    :set_district(village, spelling) => {
      set_district(@survey, village.title, spelling.typed)
      model.spellings[Int(village)] = spelling
    }
    :finish => if model.just(model.round).rows.is_empty() {
      expect @survey.finish(model.round) fails e and e.kind is :invalid
    } else {
      @survey.finish(model.round)
      model.is_finished = true
    }
    :start_next => if model.is_finished {
      carmen.send(Server.rounds.start_next(model.round))
      model.round += 1
      model.is_finished = false
    } else {
      expect carmen.send(Server.rounds.start_next(model.round)) fails e and e.kind is :invalid
    }

    // These come from a tab that was left open in the round before, and change nothing.
    :late_calls => if Round.of(model.round - 1) is some(past) {
      expect report(carmen, @survey.amaru, @survey.march_entry(), past) fails e
        and e.kind is :forbidden
      carmen.send(Server.finishing.finish(past, @village_ids))
      carmen.send(Server.rounds.start_next(past))
    }
    :crash => {
      kill()
      start([])
    }
  }
}

fn compare_slopes(client: TestClient, model: Model, person: Person, district: DistrictId?) {
  sent = client.send(Server.figures.of_every_setting(model.round, district))
  expect sent.size == model.topics().size
  for i, topic in model.topics() {
    entered = model.entered(topic).filter(village => model.is_in(village, district))
    pooled = sent[i].setting.pooled
    others = entered.filter(village => not model.has_taught(person, village))
    is_due = if person is :carmen {
      entered.size >= 1
    } else {
      district is none
        and model.is_finished
        and others.size >= 2
        and not model.one_outweighs(others, topic)
        and not model.past_outweighs(person, others, topic)
    }

    expect (pooled is not none) == is_due
    visible = Village.all.filter(it => model.may_see(person, it) and model.is_in(it, district))
    for generation in Generation.all {
      own = sent[i].communities.map(it => it.counts.among(generation))
      expect own.map(it => (it.speakers, it.asked))
        == visible.map(village => model.sum([village], topic, generation))

      shown = pooled else continue
      (speakers, asked) = model.sum(entered, topic, generation)
      nearest = (F64(100 * speakers) / F64(asked)).round()
      expect F64(shown.slope.among(generation))
        == if speakers > 0 { max(nearest, 1.0) } else { 0.0 }
      expect shown.counts?.among(generation)
        == if person is :carmen { some(Count { asked, speakers }) } else { none }
      expect shown.communities == entered.size
      expect shown.has_few_answers == Generation.all.any(it => model.sum(entered, topic, it).1 < 20)
    }
  }
}

// A screen gets the same figures as a spreadsheet, or all districts' if that isn't a choice.
fn compare_district(client: TestClient, model: Model, person: Person, requested: DistrictId) {
  choices = model.choices(person)
  expect client.send(Server.districts.list()).map(it => (it.id, it.name))
    == choices.map(it => (it.id, it.listed))

  compare_slopes(client, model, person, requested)
  district: DistrictId? = if choices.any(it => it.id == requested) { requested } else { none }
  due = client.send(Server.figures.of_every_setting(model.round, district))
  expect client.send(Server.figures.pooled(model.round, requested)) == due.map(it => it.setting)
  expect client.send(Server.figures.of_setting(due[0].setting.id, model.round, requested)) == due[0]
}

fn compare_coverage(client: TestClient, model: Model, person: Person) {
  expected = Village.all.filter(village => model.may_see(person, village)).map(village => {
    reported = model.rows.filter(row => row.village == village)
    (
      reported.size,
      reported.sum(row => if row.answers.is_large { 108 } else { 27 }),
      model.topics().count(topic => model.entered(topic).has(village)),
      model.topics().size,
    )
  })

  sent = client.send(Server.figures.coverage(model.round))
  expect sent.map(it => (it.tallies, it.people_asked, it.slopes_entered, it.settings)) == expected
}

// Whether these are the villages' sums in each of the two rounds.
fn are_sums(
  change: Change,
  earlier: Model,
  later: Model,
  villages: [Village],
  topic: Topic,
) -> Bool {
  [(change.earlier, earlier), (change.later, later)].all(
    ((sent, model)) => Generation.all.all(it => {
      (sent.among(it).speakers, sent.among(it).asked) == model.sum(villages, topic, it)
    })
  )
}

// No share in the model comes near 100%.
fn Model.childrens_share(self, village: Village, topic: Topic) -> Int {
  (speakers, asked) = @sum([village], topic, :children)
  if speakers == 0 { 0 } else { max(1, (200 * speakers + asked) / (2 * asked)) }
}

fn Running.compare_changes(self, earlier: Model, later: Model, person: Person) {
  comparing = Server.comparison.between(earlier.round, later.round)
  sent = @clients[Int(person)].send(comparing)?.settings else []
  expect sent.size == later.topics().size
  visible = Village.all.filter(village => later.may_see(person, village))
  for i, topic in later.topics() {
    (before, after) = (earlier.entered(topic), later.entered(topic))
    in_one = visible.filter(it => before.has(it) != after.has(it))
    expect sent[i].left_out.map(it => it.id) == in_one.map(it => @village_ids[Int(it)])

    in_both = visible
      .filter(it => before.has(it) and after.has(it))
      .sorted_by(
        it => (later.childrens_share(it, topic) - earlier.childrens_share(it, topic), it.name)
      )
    expect sent[i].compared.map(it => it.id) == in_both.map(it => @village_ids[Int(it)])
    for row, village in in_both {
      expect are_sums(sent[i].compared[row].change, earlier, later, [village], topic)
    }

    expect (sent[i].pooled is not none) == (person is :carmen and not in_both.is_empty())
    if sent[i].pooled is some(pooled) { expect are_sums(pooled, earlier, later, in_both, topic) }
  }
}

fn Running.compare_all(self, model: Model, district: DistrictId) {
  for person in Person.all {
    for round in 1..=model.round {
      compare_slopes(@clients[Int(person)], model.just(round), person, none)
      compare_district(@clients[Int(person)], model.just(round), person, district)
      compare_coverage(@clients[Int(person)], model.just(round), person)
      if round < model.round {
        @compare_changes(model.just(round), model.just(model.round), person)
      }
    }
  }
}

test "the server agrees with a plain model of the survey" (
  actions: Actions,
  is_repeated: Bool,
  requested: Spelling,
) with scenarios {
  set_time_limit(5m)
  play(() => {
    survey = start_survey()
    (huilloc, viacha) =
      (add_community(survey.carmen, "Huilloc"), add_community(survey.carmen, "Viacha"))
    (beto, beto_id) = teacher_in(huilloc, "beto")
    server = Running {
      survey,
      clients: [survey.carmen, survey.ana, beto],
      beto_id,
      village_ids: [survey.amaru, huilloc, viacha],
    }

    // These put the slopes one step from being shown to a teacher, or withheld.
    first: List<Action> = [
      :report(:carmen, :viacha, Answers {
        meals: per(3, 2, 1),
        market: per(3, 1, none),
        is_large: true,
      }),
      :report(:beto, :huilloc, Answers { meals: per(2, 2, 0), market: per(1, 0, 2) }),
      :set_district(:huilloc, :shouted),
    ]
    betos = Set.of([Village.huilloc])
    var model = Model { rows: [], betos, betos_ever: betos, is_market_retired: false }

    // With these, round 2 has something to compare, and Beto has a community that he's left.
    small = Answers { meals: per(1, 2, 3), market: per(0, 0, 0) }
    second: List<Action> = [
      :report(:ana, :amaru, small), :post_beto(:viacha, true), :finish, :start_next,
      :post_beto(:viacha, false), :report(:ana, :amaru, small),
    ]
    if is_repeated {
      for action in first + second { server.take_action(edit model, action) }
    }

    for action in first + actions + [Action.finish] {
      server.take_action(edit model, action)
      server.compare_all(model, requested.id)
    }
  })
}

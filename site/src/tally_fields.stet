// The fields of a tally, for reporting one and for correcting it.
import editing { Draft }
import messages
import ../../share/counts { Count }
import ../../share/generations { Generation, PerGeneration }
import ../../src/entry { Entry }
import ../../src/setting_list { ListedSetting }
import ../../src/sheet { Headcount }
import ./layout { Field }
import ./setting_name { SettingName }
import ./words

table Say                                  | text: Literal? {
  group                                    | `Which families`
  group_hint                               | `Such as "Grade 3 families", so that nobody asks them twice. Leave out people's names.`
  day                                      | `When you asked`
  how_many_asked                           | `How many did you ask?`
  how_many_speak                           | `How many of them use Quechua in each setting?`
  blank_or_zero                            | `Enter 0 if nobody does. Leave a box blank if you didn't ask.`
  asked_label                              | `Asked`
  field_label(row: Text, generation: Text) | `{row}: {generation}`
  out_of(asked: Int)                       | `of {asked}`
  retired                                  | `Retired`
  willing                                  | `Every family in this tally was willing to take part.`
}

Say is translated

pub view TallyFields(edit entry: Draft<Entry>, settings: List<ListedSetting>) {
  live asked = PerGeneration {
    grandparents: @entry.asked.grandparents.value(),
    parents: @entry.asked.parents.value(),
    children: @entry.asked.children.value(),
  }

  <div class="occasion">
    <Field
      label={say(:group)}
      hint={say(:group_hint)}
      value={edit @entry.group}
      required
      autocomplete="off"
    />
    <Field label={say(:day)} type="date" value={edit @entry.day} required/>
  </div>
  <div class="sheet">
    <div class="line generations" aria-hidden="true">
      <span></span>
      for generation in Generation.all key generation { <b>{words.generation(generation)}</b> }
    </div>
    <div class="line asked">
      <h2>{say(:how_many_asked)}</h2>
      <CountFields
        row={say(:asked_label)}
        counts={edit @entry.asked}
        asked={PerGeneration(_ => none)}
      />
    </div>
    <hgroup><h2>{say(:how_many_speak)}</h2><p>{say(:blank_or_zero)}</p></hgroup>
    for i, answer in @entry.answers {
      setting = settings.first_where(it => it.id == answer.setting_id.value()) else continue
      <SettingRow setting={setting} speakers={edit @entry.answers[i].speakers} asked={@asked}/>
    }
  </div>
  <div>
    <label><input type="checkbox" checked={edit @entry.were_willing}/>{say(:willing)}</label>
  </div>
}

// Whatever is in a row gets saved, so a retired setting is hidden only while its row is empty.
view SettingRow(
  setting: ListedSetting,
  edit speakers: Draft<PerGeneration<Headcount?>>,
  asked: PerGeneration<Headcount?>,
) {
  var was_visited = false  // Otherwise the row would vanish as its last box is retyped.

  if not setting.is_retired or has_text(@speakers) or @was_visited {
    <div class="line" on.focusin={@was_visited = true}>
      <div class="row">
        <SettingName label={setting.label}/>
        if setting.is_retired { <span class="badge">{say(:retired)}</span> }
      </div>
      <CountFields row={setting.label.name} counts={edit @speakers} asked={asked}/>
    </div>
  }
}

pub fn has_text(counts: Draft<PerGeneration<Headcount?>>) -> Bool {
  counts.grandparents.text() != "" or counts.parents.text() != "" or counts.children.text() != ""
}

view CountFields(
  row: Str,
  edit counts: Draft<PerGeneration<Headcount?>>,
  asked: PerGeneration<Headcount?>,
) {
  <CountField
    row={row}
    generation={:grandparents}
    count={edit @counts.grandparents}
    asked={asked.grandparents}
  />
  <CountField row={row} generation={:parents} count={edit @counts.parents} asked={asked.parents}/>
  <CountField
    row={row}
    generation={:children}
    count={edit @counts.children}
    asked={asked.children}
  />
}

// The bar under the field shows the share as it's typed, which makes a slip easy to notice.
view CountField(
  row: Str,
  generation: Generation,
  edit count: Draft<Headcount?>,
  asked: Headcount?,
) {
  live is_too_many = asked is some(limit) and (@count.value() else 0) > limit
  live share = share_of(@count.value(), asked)

  <div class="count" class.too-many={@is_too_many}>
    <label class="input">
      <input
        inputmode="numeric"
        autocomplete="off"
        aria-label={say(:field_label(row, words.generation(generation)))}
        value={edit @count}
      />
      if asked is some(limit) { <span class="out-of">{say(:out_of(limit))}</span> }
      if @share is some(percent) { <span class="bar" style.width="{percent}%"></span> }
    </label>
  </div>
}

fn share_of(speakers: Headcount?, asked: Headcount?) -> Int? {
  (some(some_of), some(all_of)) = (speakers, asked) else return none
  if some_of > all_of { none } else { Count { asked: all_of, speakers: some_of }.percent() }
}

// The cards that a grid of slopes is made of.
import locale
import unicode
import ../../share/counts { Counts, missing_generations }
import ../../share/generations { Generation }
import ../../share/slopes { Slope }
import ../../src/figures { PooledSetting, SettingCounts }
import ../../src/pooling { Pooled }
import ./few_answers { FewAnswers }
import ./findings { FindingMarks, NamedSlope }
import ./links { in_chosen_district }
import ./setting_name { SettingName }
import ./slope_chart { SlopeChart }
import ./words

// `all` is every slope in the grid, and `compared` is one community's slope in this setting.
pub view PooledCard(
  setting: PooledSetting,
  all: List<Slope>,
  compared: NamedSlope?,
  why_no_slope: Str,
) {
  <article class="card slope-card">
    <h3>
      <a href={in_chosen_district("/slopes/{setting.id}")}><SettingName label={setting.label}/></a>
      if setting.pooled is some(pooled) { <FindingMarks slope={pooled.slope} all={all}/> }
    </h3>
    <SlopeChart slope={setting.pooled?.slope} compared={compared?.slope} notice={why_no_slope}>
      if compared is some(other) { <ComparedShares compared={other}/> }
    </SlopeChart>
    if setting.pooled is not none or compared is not none {
      <PooledFooter pooled={setting.pooled} why_no_slope={why_no_slope}/>
    }
  </article>
}

pub view PooledFooter(pooled: Pooled?, why_no_slope: Str) {
  <footer>
    if pooled is some(shown) {
      <span>{words.steepest_step(shown.slope)}</span>
      <span class="muted">{words.say(:community_count(shown.communities))}</span>
      <FewAnswers is_shown={shown.has_few_answers}/>
    } else {
      <span class="muted">{why_no_slope}</span>
    }
  </footer>
}

view ComparedShares(compared: NamedSlope) {
  <div class="compared-figures">
    <div class="by-generation compared-shares">
      for generation in Generation.all key generation {
        <span>{words.percent(compared.slope.among(generation))}</span>
      }
    </div>
    <small>{compared.name}</small>
  </div>
}

// One community's own slope in a setting, with its counts.
pub view CommunityCard(setting: SettingCounts, all: List<Slope>, is_finished: Bool) {
  live slope = slopes.slope_of(setting.counts)

  <article class="card slope-card">
    <h3>
      <SettingName label={setting.label}/>
      if @slope is some(own) { <FindingMarks slope={own} all={all}/> }
    </h3>
    <SlopeChart slope={@slope} notice={words.say(:needs_all_three)}>
      <CountsRow counts={setting.counts}/>
    </SlopeChart>
    <footer>
      if @slope is some(own) { <span>{words.steepest_step(own)}</span> }
      <Standing counts={setting.counts} is_finished={is_finished}/>
      <FewAnswers is_shown={@slope is not none and counts.has_few_answers(setting.counts)}/>
    </footer>
  </article>
}

pub view CountsRow(counts: Counts) {
  <div class="by-generation counts">
    for generation in Generation.all key generation {
      <span>{words.count(counts.among(generation))}</span>
    }
  </div>
}

// Whether a community is in a setting's pooled slope, and if not, whose answers it lacks.
pub view Standing(counts: Counts, is_finished: Bool) {
  live missing = missing_generations(counts)
  live names = locale.list(@missing.map(it => unicode.lower(words.generation(it))))

  if @missing.is_empty() {
    <span class="status success">{words.say(:in_the_pool)}</span>
  } else if @missing == Generation.all {
    <span class="status">
      {words.say(if is_finished { :never_answered } else { :no_answers })}
    </span>
  } else {
    <span class="status warning">
      {words.say(if is_finished { :never_asked(@names) } else { :still_to_ask(@names) })}
    </span>
  }
}

// Turns steps into events, gives each to a notice and to the slow model, and compares the two after
// every one. agreement.tests chooses the steps.
import ../claims/symmetry { mirrored, swapped }
import ../events {
  Added, Edited, Event, Merged, Moved, Proofread, Reconciled, Removed, Reused, Split, Translated,
}
import ../language { Both, Language }
import ../mistakes { BadMerge, BadName, BadRemoval, BadSource }
import ../notice { Notice, Passage, Task }
import ../paragraph { Excerpt }
import ../report
import ../side { Mark }
import ./model { Mistake, Model, Row }

// How many revisions before the newest.
pub type Age = Int where 0 <= it <= 3

pub type Action =
  | add(Language, before: u8)
  | reuse(before: u8)
  | move(before: u8)
  | revise(Language, Age, Mark)
  | remove(Language, Age)
  | merge(Language, Age, absorbs: u8, absorbs_age: Age)
  | split(Language, Age)
  | split_into(Language, Age, existing: u8)
  | translate(Language, Age)
  | proofread(Language, Age)
  | reconcile(Both<Age>, keeps: Both<Bool>)
  | agree_to_remove(Both<Age>, has_text: Language?)
  | do_a_task
  | catch_up  // Random work alone would seldom make a notice fit.

pub data Step { paragraph: u8, action: Action }

// A notice and its model, beside a notice that gets the same log with the languages swapped.
pub data Trial {
  notice: Notice = Notice.new(),
  mirror: Notice = Notice.new(),
  model: Model = Model {},
  count: Int = 0,
}

fn Notice.own_source(self, event: Event) -> Excerpt? {
  if event is :reused(reused) { @excerpt(reused) } else { none }
}

fn Notice.refusal(self, reused: Reused) -> Text? {
  _ = @excerpt(reused) catch bad { return "{bad}" }
  none
}

// Begins with one paragraph, which has just a draft.
pub fn Trial.new(first: Language) -> Trial {
  var trial = Trial {}
  trial.log("start", :added(Added { language: first, text: "draft" }))
  trial
}

pub fn Trial.log(edit self, name: Str, event: Event) {
  if @model.mistake(name, event) is some(mistake) { return @expect_refused(name, event, mistake) }

  outcome = @model.apply(name, event, "#{@count}")
  expect @notice.apply(name, event, @notice.own_source(event)) == outcome
  expect @mirror.apply(name, mirrored(event), @mirror.own_source(event)) == outcome
  @count += 1

  expect @notice.order == @model.rows.map(row => row.name)
  expect @notice.tasks() == @model.tasks()
  expect @notice.publishable == @model.pair
  expect report.history(@notice) == @model.history()
  expect @mirror.order == @notice.order
  expect @mirror.publishable == @model.pair.map(pair => pair.map(passage => Passage {
    ..passage,
    texts: swapped(passage.texts),
  }))

  for each_name, paragraph in @notice.paragraphs {
    expect @mirror.paragraphs[each_name].sides == swapped(paragraph.sides)
  }
}

fn Trial.expect_refused(edit self, name: Str, event: Event, mistake: Mistake) {
  was = copy @notice
  match mistake {
    :bad_merge => expect @notice.apply(name, event) fails BadMerge(_)
    :name_taken(taken) => expect @notice.apply(name, event) fails BadName.taken(taken)
    :bad_removal => expect @notice.apply(name, event) fails BadRemoval(_)
  }

  expect @notice == was
}

fn Trial.reuse(edit self, source: Str, before: Text?) {
  reused = Reused { source_notice: "n", source_paragraph: source, before }
  if @model.flaw(source) is some(flaw) {
    expect @notice.excerpt(reused) fails BadSource { notice: "n", paragraph: source, flaw }
    return
  }

  disputes = @model.disputes(source)
  if disputes.is_empty() { return @log("p{@count}", :reused(reused)) }

  // Any of them will do here. The command's tests of reuse check which one is named.
  expect @notice.refusal(reused) is some(message)
    and message.contains("\"n/{source}\"")
    and disputes.any(name => message.contains("\"n/{name}\""))
  expect @mirror.refusal(reused) == @notice.refusal(reused)
}

pub fn Trial.do_task(edit self, task: Task) {
  @log(task.paragraph, match task.job {
    :translate(from, revision) => :translated(Translated { from, revision, text: "t{@count}" })
    :proofread(language, revision) => :proofread(Proofread { language, revision })
    :reconcile(revisions) => :reconciled(Reconciled {
      revisions,
      cy: if @model.is_removal(task.paragraph, :cy, revisions.cy) { "t{@count}cy" } else { none },
      en: if @model.is_removal(task.paragraph, :en, revisions.en) { "t{@count}en" } else { none },
    })
  })
}

// No paragraph takes more than three jobs.
pub fn Trial.catch_up(edit self) {
  for _ in 0..3 * @model.rows.size { @do_task(@notice.tasks().first() else break) }
  expect @notice.is_fit()
}

pub fn Trial.take_step(edit self, step: Step) {
  row = @row(step.paragraph)
  text = "t{@count}"
  event: Event = match step.action {
    :add(language, before) =>
      return @log("p{@count}", :added(Added { language, text, before: @name_or_end(before) }))
    :reuse(before) => return @reuse(row.name, @name_or_end(before))
    :move(before) => {
      if @name_or_end(before) == row.name { return }
      :moved(Moved { before: @name_or_end(before) })
    }
    :revise(language, age, change) => {
      revision = if change == :meaning {
        row.aged(language, age)
      } else {
        row.written(language, age) else return
      }

      :edited(Edited { language, revision, change, text })
    }
    :remove(language, age) =>
      :removed(Removed { language, revision: row.written(language, age) else return })
    :merge(language, age, choice, absorbs_age) => {
      absorbed = @row(choice)
      :merged(Merged {
        language,
        revision: row.aged(language, age),
        text,
        absorbs: absorbed.name,
        absorbs_revision: absorbed.aged(language, absorbs_age),
      })
    }
    :split(language, age) => {
      revision = row.written(language, age) else return
      :split(Split { language, revision, first: text, second: "{text}b", into: "p{@count}" })
    }
    :split_into(language, age, existing) => {
      revision = row.written(language, age) else return
      :split(Split {
        language,
        revision,
        first: text,
        second: "{text}b",
        into: @row(existing).name,
      })
    }
    :translate(from, age) =>
      :translated(Translated { from, revision: row.written(from, age) else return, text })
    :proofread(language, age) =>
      :proofread(Proofread { language, revision: row.written(language, age) else return })
    :reconcile(ages, keeps) => :reconciled(Reconciled {
      revisions: row.both_written(ages) else return,
      cy: if keeps.cy { none } else { "{text}cy" },
      en: if keeps.en { none } else { "{text}en" },
    })
    :agree_to_remove(ages, has_text) => :reconciled(Reconciled {
      revisions: row.both_written(ages) else return,
      cy: if has_text == :cy { text } else { none },
      en: if has_text == :en { text } else { none },
      remove: true,
    })
    :do_a_task => return @do_task(@notice.tasks().last() else return)
    :catch_up => return @catch_up()
  }

  @log(row.name, event)
}

fn Trial.row(self, choice: u8) -> Row { @model.rows[Int(choice) % @model.rows.size] }

fn Trial.name_or_end(self, choice: u8) -> Text? {
  @model.rows.get(Int(choice) % (@model.rows.size + 1))?.name
}

fn Row.aged(self, language: Language, age: Age) -> Size {
  max(@columns.at(language).versions.size - age, 0)
}

// None if the side has no revisions yet.
fn Row.written(self, language: Language, age: Age) -> Size? {
  if @columns.at(language).versions.is_empty() { none } else { max(@aged(language, age), 1) }
}

fn Row.both_written(self, ages: Both<Age>) -> Both<Size>? {
  Both { cy: try @written(:cy, ages.cy), en: try @written(:en, ages.en) }
}

// Checks that a notice agrees with the slow model, on generated logs and on every short log of the
// kinds that are seldom generated.
import ../events { Added }
import ../language { Both, Language }
import ../side { Mark }
import ./trial { Action, Age, Step, Trial }

fn run_trial(first: Language, steps: [Step]) {
  var trial = Trial(first)
  for step in steps { trial.take_step(step) }
  trial.catch_up()
}

// Tries every run of this many steps.
fn explore(trial: Trial, steps: [Step], depth: Int) {
  if depth == 0 { return }
  for step in steps {
    var next = copy trial
    next.take_step(step)
    explore(next, steps, depth - 1)
  }
}

test "a notice agrees with the model and its mirror, and the listed work makes it fit" (
  first: Language,
  steps: List<Step>,
) {
  run_trial(first, steps)
}

test "the model agrees when all of the work is on one paragraph" (
  first: Language,
  actions: List<Action>,
) {
  run_trial(first, actions.map(action => Step { paragraph: 0, action }))
}

// Generated logs seldom build on work that was set aside, so this tries all the short ones.
test "the model agrees on every log of four edits, translations and reconciliations" {
  set_time_limit(120s)
  var actions: List<Action> = [:reconcile(Both { cy: 0, en: 0 }, Both { cy: true, en: true })]
  for language in Language.all {
    for age in 0..=1 {
      actions.push(:translate(language, age))
      for mark in Mark.all { actions.push(:revise(language, age, mark)) }
    }
  }

  explore(Trial(:en), actions.map(action => Step { paragraph: 0, action }), 4)
}

// Generated logs seldom split the same text in both languages.
test "the model agrees on every log of three steps on the two halves of a split" {
  set_time_limit(120s)
  var actions = List<Action>()
  for language in Language.all {
    actions.extend([:split(language, 0), :split_into(language, 0, 1), :split_into(language, 1, 2)])
    actions.extend([:revise(language, 0, :meaning), :revise(language, 1, :meaning)])
    actions.push(:translate(language, 1))
  }

  var trial = Trial(:en), steps = List<Step>()
  trial.take_step(Step { paragraph: 0, action: :translate(:en, 0) })
  trial.take_step(Step { paragraph: 0, action: :split(:en, 0) })
  for action in actions {
    steps.extend([Step { paragraph: 0, action }, Step { paragraph: 1, action }])
  }

  explore(trial, steps, 3)
}

// Each language has made paragraphs of its own, and one paragraph is related to none of them.
test "the model agrees on every split into a paragraph that exists, among several pieces" {
  set_time_limit(120s)
  var trial = Trial(:en), steps = List<Step>(), splits = List<Step>()
  trial.log("apart", :added(Added { language: :en, text: "apart" }))
  for (paragraph, action) in [
    (u8(1), Action.split(:en, 0)),
    (0, :translate(:en, 0)),
    (0, :split(:en, 0)),
    (1, :split(:en, 0)),
    (0, :catch_up),
    (1, :split(:cy, 0)),
  ] {
    trial.take_step(Step { paragraph, action })
  }

  for paragraph in u8(0)..6 {
    for language in Language.all {
      for age in 0..=3 {
        steps.push(Step { paragraph, action: :revise(language, age, :meaning) })
      }

      steps.push(Step { paragraph, action: :remove(language, 0) })
      for into in u8(0)..6 {
        for age in 0..=1 {
          splits.push(Step { paragraph, action: :split_into(language, age, into) })
        }
      }
    }
  }

  for step in steps {
    var next = copy trial
    next.take_step(step)
    explore(next, splits, 1)
  }
}

test "the model agrees on every log of four steps that may remove a paragraph or bring it back" {
  set_time_limit(120s)
  var actions: List<Action> = [
    :reconcile(Both { cy: 0, en: 0 }, Both { cy: false, en: false }),
    :agree_to_remove(Both { cy: 0, en: 0 }, none),
  ]
  for language in Language.all {
    actions.extend([:remove(language, 0), :remove(language, 1), :revise(language, 0, :meaning)])
    actions.extend([:translate(language, 1), :proofread(language, 0)])
  }

  var trial = Trial(:en)
  trial.take_step(Step { paragraph: 0, action: :translate(:en, 0) })
  explore(trial, actions.map(action => Step { paragraph: 0, action }), 4)
}

// A step of a merge may reach the merge's other paragraph, as one of its pieces.
test "the model agrees on every log of three steps that may merge the pieces of a split" {
  set_time_limit(120s)
  var trial = Trial(:en), steps = List<Step>()
  trial.take_step(Step { paragraph: 0, action: :translate(:en, 0) })
  for paragraph in [u8(0), 1] { trial.take_step(Step { paragraph, action: :split(:en, 0) }) }
  trial.take_step(Step { paragraph: 1, action: :translate(:en, 0) })

  for (paragraph, absorbs) in [(u8(0), u8(1)), (1, 0), (1, 2)] {
    steps.push(Step { paragraph, action: :revise(:cy, 0, :meaning) })
    for language in Language.all {
      steps.push(Step { paragraph, action: :merge(language, 0, absorbs, 0) })
      steps.push(Step { paragraph, action: :merge(language, 1, absorbs, 1) })
    }
  }

  steps.push(Step { paragraph: 0, action: :catch_up })
  explore(trial, steps, 3)
}

// The source is a piece of a split, and the copy follows it.
test "the model agrees on every log of three steps on a copy and its source" {
  set_time_limit(120s)
  var trial = Trial(:en), steps = List<Step>()
  for action in [Action.translate(:en, 0), :split(:en, 0), :catch_up] {
    trial.take_step(Step { paragraph: 0, action })
  }

  trial.take_step(Step { paragraph: 1, action: :reuse(2) })
  expect trial.notice.order.size == 3

  for action in [Action.reuse(0), :merge(:cy, 0, 1, 0), :merge(:cy, 0, 0, 1), :remove(:en, 0)] {
    steps.push(Step { paragraph: 2, action })
  }

  for language in Language.all {
    for action in [
      Action.split(language, 0),
      :translate(language, 0),
      :revise(language, 1, :meaning),
    ] {
      steps.push(Step { paragraph: 2, action })
    }
  }

  steps.push(Step { paragraph: 0, action: :revise(:cy, 1, :meaning) })
  steps.push(Step { paragraph: 1, action: :revise(:en, 0, :cosmetic) })
  steps.push(Step { paragraph: 1, action: :reuse(0) })
  steps.push(Step { paragraph: 0, action: :catch_up })
  explore(trial, steps, 3)
}

test "the model agrees when all of the work is on a copy" (first: Language, actions: List<Action>) {
  run_trial(first, ([Action.catch_up, :reuse(0)] + actions).map(action => Step {
    paragraph: 0,
    action,
  }))
}

type Mishap = merge(Language, Age, absorbs: u8, absorbs_age: Age) | change(Language, Age) | catch_up

// Random work seldom leaves one paragraph fit while another is in conflict.
test "the model agrees on a reuse of each paragraph, after merges and late changes among five" (
  mishaps: List<(u8, Mishap)>,
) {
  var trial = Trial {}
  for name in ["a", "b", "c", "d", "e"] {
    trial.log(name, :added(Added { language: :en, text: name }))
  }

  trial.catch_up()
  for (paragraph, mishap) in mishaps {
    trial.take_step(Step {
      paragraph,
      action: match mishap {
        :merge(language, age, absorbs, absorbs_age) => :merge(language, age, absorbs, absorbs_age)
        :change(language, age) => :revise(language, age, :meaning)
        :catch_up => :catch_up
      },
    })
  }

  // All but one of the conflicts are settled, and each has its turn.
  for left in trial.model.rows.filter(row => row.is_in_conflict()) {
    var rest = copy trial
    while rest.notice.tasks().first_where(task => task.paragraph != left.name) is some(task) {
      rest.do_task(task)
    }

    for paragraph in u8(0)..5 {
      rest.take_step(Step { paragraph, action: :reuse(u8(rest.model.rows.size)) })
    }
  }
}

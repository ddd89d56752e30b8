// The class's claims are about one call each. These tests are about the calls that the page makes.
import json
import random
import test_tabs { BrowserTab, css, open_tab }
import ../rules/class { Class }
import ./helpers { names, open_with, saved_book }

with test_tabs

type Who = first | second | last

type Step =
  | lock(Who)
  | reroll(Who)
  | rename(Who)
  | write_note(Who)
  | reroll_all
  | shrink
  | grow
  | girls
  | boys
  | mixed
  | narrow_skin
  | reload
  | undo

// Takes the step, and returns the id of the pupil whom it was aimed at, if any.
fn take_step(tab: BrowserTab, step: Step, pupils: [Pupil], turn: Int) -> Int? {
  match step {
    :lock(who) | :reroll(who) | :rename(who) | :write_note(who) => {
      pupil = pupils[if who == :last { pupils.size - 1 } else { Int(who) }]
      tab.click(pupil.name)
      match step {
        :lock(_) => tab.press("l")
        :reroll(_) => tab.press("r")
        :rename(_) => tab.type("Name", "P{turn}")
        else => tab.type("Your notes", "N{turn}")
      }

      tab.click("Back to the class")
      return pupil.id
    }
    :reroll_all => if pupils.any(pupil => not pupil.is_locked) {
      tab.click(css(".toolbar .primary"))
    }
    :shrink => tab.type("Class size", "4")
    :grow => tab.type("Class size", "7")
    :girls => tab.click("Girls")
    :boys => tab.click("Boys")
    :mixed => tab.click("Mixed")
    :narrow_skin => tab.type("Skin, from", "{5 * (turn % 20 + 1)}")
    :reload => tab.reload()
    :undo => tab.click("Undo")
  }

  none
}

fn expect_no_harm(steps: [Step]) {
  tab = open_with(Yearbook { class: Class(6, 1) })
  for turn, step in steps {
    before = saved_book(tab).class.pupils
    aimed_at = take_step(tab, step, before, turn)
    after = saved_book(tab).class.pupils
    for pupil in before {
      if pupil.id == aimed_at {
        // Only a reroll of somebody who's unlocked gives them a new face.
        is_replaced = step is :reroll(_) and not pupil.is_locked
        expect after.any(it => it.nature == pupil.nature) == not is_replaced
      } else if pupil.is_locked or aimed_at is not none or step == :reload {
        expect after.has(pupil)
      }
    }

    expect names(tab).sorted() == after.map(pupil => Text(pupil.name)).sorted()
    expect tab.count(css(".person")) == after.size
  }
}

test "no steps change a locked pupil, or anybody but the one they're aimed at" {
  set_time_limit(120s)
  var steps: List<Step> = [
    :reroll_all, :shrink, :grow, :girls, :boys, :mixed, :narrow_skin, :reload,
  ]
  for who in Who.all {
    steps.extend([:lock(who), :reroll(who), :rename(who), :write_note(who)])
  }

  var rng = random.new(each(0..4))
  rng.shuffle(edit steps)
  expect_no_harm(steps)
}

test "the size slider doesn't go back to how things were before another change" {
  set_time_limit(120s)
  between = each(Step.lock(:last), Step.rename(:last), Step.write_note(:last))
  expect_no_harm([
    :grow,
    between,
    :shrink,
    :girls,
    :grow,
    :reroll(:second),
    :narrow_skin,
    :boys,
    :mixed,
    :reroll_all,
    :reload,
  ])
}

test "a pupil whom another tab has only just locked is safe from this one" {
  set_time_limit(120s)
  tab = open_with(Yearbook { class: Class(6, 1) })
  tab.type("Class size", "7")
  var theirs = saved_book(tab)
  theirs.class.set_notes(6, "The narrator?")
  tab.store(:local, "yearbook", json.encode(theirs), is_heard: false)
  step = each(
    Step.reroll_all,
    Step.shrink,
    Step.narrow_skin,
    Step.reroll(:last),
    Step.rename(:first),
    Step.undo,
  )
  _ = take_step(tab, step, theirs.class.pupils, 0)
  expect saved_book(tab).class.pupils.has(theirs.class.pupils[6])
}

test "when the browser can't save, each change still builds on the last" {
  tab = open_with(Yearbook { class: Class(6, 1) })
  pupils = saved_book(tab).class.pupils
  tab.set_storage_full(true)
  _ = take_step(tab, :rename(:first), pupils, 1)
  _ = take_step(tab, :rename(:second), pupils, 2)
  _ = take_step(tab, :reroll_all, pupils, 3)
  expect names(tab).has("P1") and names(tab).has("P2") and not names(tab).has(pupils[2].name)
  expect saved_book(tab).class.pupils == pupils
}

test "a rerolled class is still there after a reload" {
  tab = open_tab("/")
  before = names(tab)
  tab.click("Reroll everyone")
  after = names(tab)
  expect after.size == 24 and not after.any(name => before.has(name))
  tab.reload()
  expect names(tab) == after
}

test "two tabs share the class, and neither can undo the other's work" {
  (first, second) = (open_tab("/"), open_tab("/"))
  first.type("Class size", "10")
  second.click("Reroll everyone")
  expect names(first) == names(second) and first.is_disabled("Undo")
  rerolled = names(second)
  first.type("Class size", "11")
  expect rerolled.all(name => names(second).has(name))
}

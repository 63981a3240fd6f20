import test_tabs { css, role }
import ./helpers {
  answer_question, is_drawn, journal_of, mushroom, name_it, open_forest, work_through_key,
}
import ./rules/forest { Forest }

with test_tabs

test "answering from the drawing's labels leads each of the twelve kinds to its own name" {
  set_time_limit(120s)
  forest = Forest(70)
  day = each(1, 4)
  tab = open_forest(journal: journal_of(day, []))
  tab.click("Kneel")
  for kind in forest.guide.kinds {
    found = forest.in_season_on(day).first_where(one => one.species == kind) else continue
    tab.press_in(mushroom(found.id), "enter")
    work_through_key(tab)
    expect tab.texts(css(".naming h2")) == [kind.name]
    expect tab.is_visible("Turn it back")
    tab.click("Step back")
  }
}

// The first forest's key never asks about a color. This one asks about both.
test "a question about color can be answered, but the underside's only once it's been seen" {
  set_time_limit(120s)
  forest = Forest(5)
  tab = open_forest(journal: journal_of(3, [], forest: 5))
  tab.click("Kneel")
  var asked = Set<Text>()
  for kind in forest.guide.kinds {
    found = forest.in_season_on(3).first_where(one => one.species == kind) else continue
    tab.press_in(mushroom(found.id), "enter")
    while tab.count(css(".lead")) > 0 {
      question = tab.texts(css(".naming h2"))[0]
      asked.add(question)
      is_hidden = question.contains("under") and tab.value("Tilt") == "0"
      expect tab.count(css(".lead:disabled")) == (if is_hidden { 2 } else { 0 })
      if is_hidden { tab.click("Turn it over") }
      answer_question(tab, word => is_drawn(tab, word))
    }

    expect tab.texts(css(".naming h2")) == [kind.name]
    tab.click("Step back")
  }

  expect asked.has("What color is the cap?") and asked.has("What color is the underside?")
}

test "the last question can't be answered until the cap has been tilted" {
  tab = open_forest()
  tab.click(mushroom(129))
  tab.click("Rounded")
  tab.click("Plain")
  expect tab.texts(css(".naming h2")) == ["What is under the cap?"]
  expect tab.is_disabled("Pores") and tab.is_disabled("Ripples")
  tab.type("Tilt", "30")
  expect tab.is_disabled("Ripples")
  tab.type("Tilt", "60")
  tab.type("Tilt", "0")
  tab.click("Ripples")
  expect tab.texts(css(".naming h2")) == ["Poacher’s Mizzle"]
}

test "a wrong name isn't written down, and she's sent back to her first slip" {
  tab = open_forest()
  tab.click(mushroom(20))
  tab.click("Turn it over")
  for answer in ["Rounded", "Plain", "Pores", "Write it in the notebook"] { tab.click(answer) }
  expect tab.texts(role(:alert))
    == ["It isn’t the Tinker’s Mizzle, which has a plain cap. Look again."]
  expect tab.texts(css(".trail b")) == ["Rounded"]
  expect tab.stored(:local, "journal") is none

  work_through_key(tab)
  expect tab.count(role(:alert)) == 0
  tab.click("Write it in the notebook")
  expect tab.texts(css(".naming h2")) == ["Bashful Nodkin"]
}

test "an answer can be changed, and a key that's left half done starts afresh" {
  tab = open_forest()
  tab.click(mushroom(129))
  tab.click("Rounded")
  tab.click("Plain")
  tab.click("Change answer 2")
  expect tab.texts(css(".naming h2")) == ["How is the cap marked?"]
  tab.click("Step back")
  tab.click(mushroom(20))
  expect tab.texts(css(".naming h2")) == ["What shape is the cap?"]
  expect tab.count(css(".trail")) == 0
}

test "a mushroom that's been named stays named, after a reload too" {
  tab = open_forest()
  name_it(tab, 129)
  tab.reload()
  tab.click(mushroom(129))
  expect tab.texts(css(".naming h2")) == ["Poacher’s Mizzle"]
  expect tab.count(css(".lead")) == 0
}

test "the small key counts the kinds that are left, and traces the way taken" {
  tab = open_forest()
  tab.click(mushroom(129))
  tab.click("Turn it over")
  var counts = tab.texts(css(".progress figcaption"))
  for answer in ["Rounded", "Plain", "Ripples"] {
    tab.click(answer)
    counts += tab.texts(css(".progress figcaption"))
  }

  expect counts == ["12", "6", "2", "1"].map(count => "{count} of 12 kinds left")
  expect tab.count(css(".twig.taken")) == 4 and tab.count(css(".twig.ahead")) == 0
  expect tab.count(css(".ending:not(.ruled-out)")) == 1
  expect tab.count(css(".ending:not(.ruled-out):has(.color-ivory) .texture-ripples")) == 1
}

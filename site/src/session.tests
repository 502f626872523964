// Compares the page with a plain model of its history, its selection and its saves. The model moves
// scraps by the proved rules, so this tests only the code between those and the controls.
import test_tabs { BrowserTab, css, open_tab }
import ./helpers { FakeSpeaker, store_shelf, stored_shelf }
import ./hold { Grip, pulled }
import ./shelf { Work }
import ./speaker { Speaker }

with test_tabs, Speaker = FakeSpeaker {}

type Lane = Int where 0 <= it < 5

type Step =
  | nudge(Lane, Grip, is_right: Bool)
  | turn(Lane)
  | tick(Lane)
  | turn_in_another_tab(Lane)
  | tab_along(is_back: Bool)
  | start_over
  | undo
  | redo
  | reload
  | visit_next_song

type Steps = List<Step> where it.size <= 10

const as_dealt = deal(:jingle, 1).scraps

// `versions` has each arrangement that Undo or Redo can reach, and `at` is the one on the mat.
data Model { versions: List<List<Scrap>>, at: Int = 0, selected: Lane = 0 }

fn Model.follow(edit self, step: Step) {
  @selected = match step {
    :nudge(lane, _, _) | :turn(lane) | :tick(lane) => lane
    :reload | :visit_next_song => 0
    :turn_in_another_tab(_) | :tab_along(_) | :start_over | :undo | :redo => @selected
  }

  var next = copy @versions[@at]
  match step {
    :nudge(lane, grip, is_right) =>
      next[lane] = pulled(next[lane], grip, if is_right { 1 } else { -1 })
    :turn(lane) => next[lane] = next[lane].after(:reverse)
    :tick(lane) =>
      next[lane] = next[lane].after(if next[lane].place.is_on_tape { :lift } else { :lay })
    :tab_along(_) => return
    :start_over => next = as_dealt
    :undo | :redo => {
      @at = (@at + if step == :undo { -1 } else { 1 }).clamp(0, @versions.size - 1)
      return
    }
    :turn_in_another_tab(lane) => {
      next[lane] = next[lane].after(:reverse)
      self = Model { versions: [next], selected: @selected }
      return
    }
    :reload | :visit_next_song => {
      self = Model { versions: [next] }
      return
    }
  }

  if next == @versions[@at] { return }
  @at += 1
  @versions.truncate(@at)
  @versions.push(next)
}

fn perform(tab: BrowserTab, step: Step) {
  match step {
    :nudge(lane, grip, is_right) => {
      tab.focus(helpers.scrap("{lane + 1}"))
      tool = match grip {
        :middle => "Slide"
        :start => "Trim start"
        :end => "Trim end"
      }

      tab.click("{tool} {if is_right { "right" } else { "left" }}")
    }
    :turn(lane) => tab.press_in(helpers.scrap("{lane + 1}"), "r")
    :tick(lane) => tab.click("Take {lane + 1} is on the tape")
    :turn_in_another_tab(lane) => {
      var shelf = stored_shelf(tab)
      var theirs = shelf.work_on(:jingle, 1).restore(as_dealt)
      theirs[lane] = theirs[lane].after(:reverse)
      shelf.works[(:jingle, 1)] = Work { places: theirs.map(scrap => scrap.place) }
      store_shelf(tab, shelf)
    }
    :tab_along(is_back) => for _ in 0..4 {
      tab.press(if is_back { "shift+tab" } else { "tab" })
    }
    :start_over => tab.click("Start over")
    :undo => tab.press("ctrl+z")
    :redo => tab.press("ctrl+shift+z")
    :reload => tab.reload()
    :visit_next_song => {
      tab.click("Next song")
      tab.click("Turn around")
      tab.click("Previous song")
    }
  }
}

fn expect_agreement(steps: [Step]) {
  tab = open_tab("/")
  var model = Model { versions: [as_dealt] }
  for step in steps {
    perform(tab, step)
    model.follow(step)
    expected = model.versions[model.at]
    for lane, scrap in expected {
      expect helpers.span(tab, "{lane + 1}") == scrap.place.span()
      expect tab.is_checked("Take {lane + 1} is on the tape") == scrap.place.is_on_tape
    }

    expect tab.texts(css("dd"))[1] == "{tape.splices(expected, 32).size}"
    expect tab.is_enabled("Undo") == (model.at > 0)
    expect tab.is_enabled("Redo") == (model.at < model.versions.size - 1)
    expect tab.texts(css(".chosen b")) == ["Take {model.selected + 1}"]
    expect stored_shelf(tab).work_on(:jingle, 1).restore(as_dealt) == expected
  }
}

test "after any steps, the page shows and saves what a plain history has" (steps: Steps) {
  set_time_limit(120s)
  expect_agreement(steps)
}

test "every kind of step is saved at once, Redo and Start over included" {
  expect_agreement([
    :nudge(2, :middle, true), :nudge(1, :end, false), :turn(1), :tab_along(false), :undo, :redo,
    :visit_next_song, :tick(3), :tab_along(true), :turn_in_another_tab(4), :start_over, :undo,
    :nudge(0, :start, true), :reload,
  ])
}

// Tries each form on the page against each kind of change that can be made behind it.
import test_tabs { BrowserTab, css }
import server/scenarios { wait }
import ../share/readings { Db }
import ./entry { BuildingDetails, DesignDetails, PairId, WallDetails, WallId }
import ./main { play }
import ./buildings
import ./designs
import ./pairs
import ./testing/mills { Survey, brick, drywall, reading }
import ./walls
import ./history

with scenarios

// Each form is about the building, the brick, its figure at 5 GHz or its pair 3. The move is to the
// drywall. A design is for 5 GHz.
table Form        | opener: Str                 | saver: Str {
  edit_building   | "Edit"                      | "Save"
  edit_wall       | "Edit"                      | "Save"
  split           | "Split off a wall"          | "Split it off"
  add_pair        | "Add readings"              | "Save pair"
  correct         | "Correct"                   | "Save correction"
  set_aside       | "Set aside"                 | "Set it aside"
  count_again     | "Count again"               | "Count it again"
  move            | "Move to another wall type" | "Move it"
  adopt           | "Adopt a figure"            | "Adopt"
  record_design   | "Record a design"           | "Record design"
  correct_design  | "Correct"                   | "Save correction"
  withdraw_design | "Withdraw"                  | "Withdraw it"
}

type Meanwhile =
  | building_edited
  | brick_edited
  | brick_split
  | drywall_edited
  | drywall_split
  | drywall_measured
  | other_band_measured
  | figure_adopted
  | other_pair_set_aside
  | pair_corrected
  | corrected_by_sam
  | pair_moved
  | design_corrected

table stopped_by(change: Meanwhile) -> List<Form> {
  :building_edited                  => [:edit_building]
  :brick_edited or :brick_split     => [:edit_wall, :split, :add_pair, :adopt, :record_design]
  :drywall_edited or :drywall_split => [:move, :record_design]
  :drywall_measured                 => []
  :other_band_measured              => [:split]
  :figure_adopted                   => [:split, :adopt, :record_design]
  :other_pair_set_aside             => [:split, :adopt]
  :pair_corrected or :pair_moved    => [:split, :correct, :set_aside, :count_again, :move, :adopt]
  :corrected_by_sam                 => [:split, :correct, :set_aside, :count_again, :move, :adopt]
  :design_corrected                 => [:correct_design, :withdraw_design]
}

const glass = WallId(3)

fn plan(count: Int) -> DesignDetails { DesignDetails { name: "Plan", access_points: count } }

// If `past` is a query, such as "?entry=6", the tab comes to the present from there.
fn filled_in(mill: Survey, form: Form, past: Str = "") -> BrowserTab {
  mill.measure(-43, wall: drywall)
  mill.sam.send(Server.walls.add(mill.now(), WallDetails { name: "Glass" }))
  if form is :count_again {
    mill.lena.send(Server.pairs.set_aside(mill.now(), PairId(3), "Odd"))
  }

  mill.adopt(3, wall: drywall)
  mill.lena.send(Server.designs.record(mill.now(), plan(9), [:ghz_5]))
  page = match form {
    :edit_building | :record_design => "/buildings/{mill.building}"
    :correct_design | :withdraw_design => "/buildings/{mill.building}/designs/1"
    else => mill.page_of(brick)
  }

  tab = mill.lena.open_tab(page + past)
  if not past.is_empty() { tab.click("Back to the present") }
  if form is :correct | :set_aside | :count_again | :move { tab.click("Actions for pair #3") }
  tab.click(form.opener)
  for (label, text) in typing(form) { tab.type(label, text) }
  if form is :split { tab.click(css("input[value='2']")) }
  if form is :move { tab.type("Move to", "Drywall") }
  tab
}

table typing(form: Form) -> List<(Text, Text)> {
  :edit_building or :edit_wall or :split or :correct_design => [("Name", "Mine"), ("Reason", "My reason")]
  :add_pair      => [("Where", "Porch"), ("Near side, dBm", "-40"), ("Far side, dBm", "-51")]
  :correct       => [("Where", "Porch"), ("Reason", "My reason")]
  :set_aside or :count_again or :move or :withdraw_design => [("Reason", "My reason")]
  :adopt         => [("Loss, dB", "13"), ("Reason", "My reason")]
  :record_design => [("Name", "Mine"), ("Access points", "24")]
}

fn make(mill: Survey, change: Meanwhile) {
  (lena, now) = (copy mill.lena, mill.now())

  // These differ each time, so that an edit can be made twice.
  (details, far) = (WallDetails { name: "Theirs {now.version}" }, Db(-45 - now.version))
  match change {
    :building_edited =>
      lena.send(Server.buildings.update(now, BuildingDetails { name: details.name }, "Why"))
    :brick_edited => lena.send(Server.walls.update(now, brick, details, "Why"))
    :brick_split => _ = lena.send(Server.walls.split(now, brick, details, [1], "Why"))
    :drywall_edited => lena.send(Server.walls.update(now, drywall, details, "Why"))
    :drywall_split => _ = lena.send(Server.walls.split(now, drywall, details, [4], "Why"))
    :drywall_measured => mill.measure(-44, wall: drywall)
    :other_band_measured => mill.measure(-55, band: :ghz_6)
    :figure_adopted => mill.adopt(11)
    :other_pair_set_aside => lena.send(Server.pairs.set_aside(now, PairId(1), "Why"))
    :pair_corrected => lena.send(Server.pairs.correct(now, PairId(3), reading(far), "Why"))
    :corrected_by_sam => mill.sam.send(Server.pairs.correct(now, PairId(3), reading(far), "Why"))
    :pair_moved => lena.send(Server.pairs.move(now, PairId(3), glass, "Why"))
    :design_corrected => lena.send(Server.designs.correct(now, 1, plan(now.version), "Why"))
  }
}

// A form that's stopped has to show why, keep its typing, and save once that has been read. Any
// other has to save at once.
fn try_against_each_change(form: Form) {
  play(() => {
    (mill, change) = (Survey(), each(Meanwhile.all))
    tab = filled_in(mill, form)
    make(mill, change)
    theirs = mill.lena.send(Server.history.whole(mill.building)).lines.last() else never
    wait(3s)
    if stopped_by(change).has(form) {
      tab.click(form.saver)
      expect mill.now().version == theirs.stamp.number
      expect tab.has_text(css("dialog"), "Not saved.")
      expect tab.texts(css(".newer .deed")) == ["{theirs.stamp.author.name} {theirs.deed}"]
      tab.click("I've read this")
    }

    // A move also shows what has happened to the other walls that it offers, such as a new one.
    expect tab.count(css(".newer")) == if form is :move and change is :brick_split { 1 } else { 0 }
    for (label, text) in typing(form) { expect tab.value(label) == text }
    tab.click(form.saver)
    expect mill.now().version == theirs.stamp.number + 1
  })
}

test "the forms for a building and a wall show just the changes that stop them" with test_tabs {
  set_time_limit(5m)
  try_against_each_change(each(:edit_building, :edit_wall, :split))
}

test "the forms for a new pair and a figure show just the changes that stop them" with test_tabs {
  set_time_limit(5m)
  try_against_each_change(each(:add_pair, :adopt))
}

test "the forms for a saved pair show the changes that stop them" with test_tabs {
  set_time_limit(5m)
  try_against_each_change(each(:correct, :set_aside, :count_again, :move))
}

test "the forms for a design show just the changes that stop them" with test_tabs {
  set_time_limit(5m)
  try_against_each_change(each(:record_design, :correct_design, :withdraw_design))
}

test "each form refuses text that can't be seen, at its field, and keeps the rest" with test_tabs {
  set_time_limit(5m)
  play(() => {
    (mill, form) = (Survey(), each(Form.all))
    tab = filled_in(mill, form)
    before = mill.now()
    for (label, text) in typing(form) {
      message = message_if_unseen(form, label) else continue
      tab.type(label, "\u{200b}")
      tab.click(form.saver)
      expect tab.texts(css(".field-error")) == [message] and tab.is_focused(label)
      expect mill.now() == before
      expect typing(form).all(it => it.0 == label or tab.value(it.0) == it.1)
      tab.type(label, text)
    }

    tab.click(form.saver)
    expect mill.now().version == before.version + 1
  })
}

test "each form that takes a reason asks for one in its own words if that's left empty"
    with test_tabs {
  set_time_limit(5m)
  play(() => {
    form = each(Form.all.filter(it => typing(it).any(((label, _)) => label == "Reason")))
    tab = filled_in(Survey(), form)
    tab.type("Reason", "")
    tab.click(form.saver)
    expect tab.texts(css(".field-error")) == ["Give a reason, in up to 500 characters."]
  })
}

table message_if_unseen(form: Form, label: Str) -> Text? {
  _              | "Reason" => "Give a reason, in up to 500 characters."
  _              | "Where"  => "Say where you measured, in up to 80 characters."
  :edit_building | "Name"   => "Enter a name of up to 80 characters."
  _              | "Name"   => "Enter a name."
  _              | _        => none
}

// A form draws its values from its screen, so over the past they wouldn't be those of its view.
test "no form stays open over the past, and its typing isn't lost" with test_tabs {
  set_time_limit(5m)
  play(() => {
    (mill, form) = (Survey(), each(Form.all))

    // The design is entry 10, and has no page before that.
    entry = if form is :correct_design | :withdraw_design { 10 } else { 6 }
    tab = filled_in(mill, form, past: each("?entry={entry}", "?date=2027-03-01"))
    tab.back()
    expect tab.is_visible("Back to the present") and tab.count(css("dialog form")) == 0
    tab.forward()
    for (_, text) in typing(form) { expect tab.screen().contains(text) }
  })
}

test "once a change can be marked as read, the form and its screen have caught up with it"
    with test_tabs {
  set_time_limit(5m)
  play(() => {
    (mill, form) = (Survey(), each(Form.all))
    change = Meanwhile.all.first_where(it => stopped_by(it).has(form)) else never
    tab = filled_in(mill, form)
    wait(3s)

    // The page hears of the first change, and only finds the second when the first has been read.
    tab.set_network(:late_request(20s), only: "/_calls/live")
    for _ in 0..2 {
      make(mill, change)
      wait(3s)
    }

    tab.click("I've read this")
    expect tab.is_enabled("I've read this")
    when_read = tab.screen()
    wait(30s)
    expect tab.screen() == when_read
  })
}

test "a tall form's refusal is as far from the dialog's bottom as from its sides" with test_tabs {
  play(() => {
    mill = Survey()
    tab = filled_in(mill, :adopt)
    tab.resize(1280, 800)
    for _ in 0..each(2, 6) { mill.measure(-50) }
    wait(3s)
    tab.click("Adopt")
    wait(2s)
    (dialog, message) = (tab.bounding_box(css("dialog")), tab.bounding_box(css(".form-error")))
    (beside, below) = (message.x - dialog.x, dialog.y + dialog.height - message.y - message.height)
    expect dialog.height > 750.0 and (below - beside).abs() < 1.0
  })
}

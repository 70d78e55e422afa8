// Draws what a team might do to three parts and two stack-ups, and compares the server and its mail
// with a model after each move. The model tries every combination of whole values, and never
// multiplies a range.
import calls { Edit, Seen }
import server/scenarios { Checkpoint, TestClient, checkpoint }
import ../share/details { Details }
import ../share/ranges { Range, Value }
import ../share/spans { Factor, Span, Sum }
import ../share/status { Status }
import ./account { signed_in }
import ./dimensions
import ./gear { adding_up, times }
import ./handover
import ./inbox { mails, recipients }
import ./leeway { Leeway }
import ./main { play }
import ./people { invited }
import ./team { look, narrowing, position, setting }

with scenarios

type Item = leg | tire | bay | stowed | clearance
type Who = tom | tia
type Place = Int where 0 <= it <= 3

fn parts_of(item: Item) -> List<(Int, Item)> {
  match item {
    :stowed => [(1, :leg), (2, :tire)]
    :clearance => [(3, :bay), (-1, :tire)]
    else => []
  }
}

type Move =
  | state(Who, Item, Place, Place)
  | relax(Who)  // They accept anything, on every dimension.
  | step(Item, Place, Place)
  | step_all(Place, Place)
  | reword(Item)
  | set_archived(Item, Bool)
  | replace_tom
  | bring_tom_back

type Moves = List<Move> where 20 <= it.size <= 30

data Stated { values: List<Int>, is_confirmed: Bool = true }

data Model {
  name: Text,
  limits: Map<Who, Stated> = Map(),
  toms_aside: Stated? = none,
  agreed: List<Int> = [],  // This is empty unless a range stands.
  is_reopened: Bool = false,
  is_archived: Bool = false,
  has_missed_rewording: Bool = false,
}

type World {
  lead: TestClient,
  tom: TestClient,
  tia: TestClient,
  tom_id: Text,
  ids: List<Text>,
  models: Map<Item, Model>,
  renames: Int = 0,
}

fn new_world() -> World {
  (lead, (tom, tom_id)) = (signed_in("lead"), invited("Tom", :stowage))
  var ids = List<Text>()
  for item in Item.all {
    parts = parts_of(item).map(((factor, part)) => times(Factor(factor), ids[Int(part)]))
    details = Details { name: item.name, description: "", asked: [:stowage] }
    ids.push(
      lead.send(
        if parts.is_empty() {
          Server.dimensions.add(details, "mm")
        } else {
          adding_up(item.name, parts)
        }
      )
    )
  }

  World {
    lead,
    tom,
    tia: invited("Tia", :stowage).0,
    tom_id,
    ids,
    models: Map.of(Item.all, it => (it, Model { name: it.name })),
  }
}

fn values_from(low: Int, high: Int) -> List<Int> { List.filled_by(high - low + 1, i => low + i) }

fn Model.accepts(self, value: Int) -> Bool { @limits.all((_, it) => it.values.has(value)) }

fn Model.shared(self) -> List<Int> { values_from(-3, 9).filter(value => @accepts(value)) }

fn Model.is_heard(self) -> Bool { @limits.any((_, it) => it.is_confirmed) }

fn Model.reopen(edit self) {
  if not @agreed.is_empty() { @is_reopened = true }
  @agreed.clear()
}

fn sums(models: Map<Item, Model>, whole: Item) -> List<Int> {
  var found: List<Int> = [0]
  for (factor, part) in parts_of(whole) {
    values = if models[part].agreed.is_empty() {
      models[part].shared()
    } else {
      copy models[part].agreed
    }

    found = found.flat_map(sum => values.map(value => sum + factor * value))
  }

  found
}

fn is_out_of_reach(models: Map<Item, Model>, whole: Item) -> Bool {
  all = sums(models, whole)
  not all.is_empty() and models[whole].limits.any((_, it) => {
    all.all(sum => it.values.all(value => sum < value))
      or all.all(sum => it.values.all(value => sum > value))
  })
}

fn is_broken(models: Map<Item, Model>, whole: Item) -> Bool {
  not models[whole].is_archived
    and parts_of(whole).all(((_, part)) => not models[part].agreed.is_empty())
    and not sums(models, whole).all(sum => models[whole].accepts(sum))
}

fn stack_ups_of(part: Item) -> List<Item> {
  Item.all.filter(whole => parts_of(whole).any(it => it.1 == part))
}

// This follows any one save that puts limits in force.
fn World.reopen_excluded(edit self) {
  before = copy @models
  for item, was in before {
    is_excluded = not was.agreed.all(value => was.accepts(value))
      or stack_ups_of(item).any(whole => is_broken(before, whole))
    if is_excluded { @models[item].reopen() }
  }
}

fn World.state(edit self, who: Who, item: Item, low: Int, high: Int) {
  client = copy if who is :tom { @tom } else { @tia }
  if client.post_call(setting(client, @ids[Int(item)], position(Value(low), Value(high)))).status()
      != 200 {
    return
  }

  @models[item].limits[who] = Stated { values: values_from(low, high) }
  @reopen_excluded()
}

fn World.after_step(self, item: Item, take values: List<Int>) -> Map<Item, Model> {
  var after = copy @models
  after[item] = Model { ..@models[item], agreed: values, is_reopened: false }
  after
}

fn World.step(edit self, item: Item, low: Int, high: Int) {
  (values, was) = (values_from(low, high), copy @models[item])
  after = @after_step(item, values)
  is_allowed = parts_of(item).is_empty()
    and not was.is_archived
    and was.is_heard()
    and values.all(value => was.accepts(value))
    and (was.agreed.is_empty()
      or (values != was.agreed and values.all(value => was.agreed.has(value))))
    and stack_ups_of(item).all(whole => {
      after[whole].is_archived
        or (after[whole].is_heard()
          and not is_out_of_reach(after, whole)
          and not is_broken(after, whole))
    })

  reply = @lead.post_call(narrowing(@lead, @ids[Int(item)], Value(low), Value(high)))
  expect reply.status() == if is_allowed { 200 } else { 400 }
  if is_allowed { @models = after }
}

fn World.reword(edit self, item: Item) {
  if @models[item].is_archived { return }
  @renames += 1
  shown = look(@lead, @ids[Int(item)])
  renamed = Details { ..shown.details, name: "Name {@renames}" }
  _ = @lead.send(Server.dimensions.update(shown.id, Edit.of(shown.details, renamed)))
  @models[item].name = renamed.name
  @models[item].reopen()
  for reworded in [item] + stack_ups_of(item) {
    edit model = @models[reworded]
    if model.is_archived { model.has_missed_rewording = true } else { model.unconfirm() }
  }
}

fn Model.unconfirm(edit self) {
  for _, edit stated in @limits { stated.is_confirmed = false }
  if edit @toms_aside is some(stated) { stated.is_confirmed = false }
  @has_missed_rewording = false
}

fn World.set_archived(edit self, item: Item, is_archived: Bool) {
  is_allowed = if is_archived {
    stack_ups_of(item).all(whole => @models[whole].is_archived)
  } else {
    parts_of(item).all(((_, part)) => not @models[part].is_archived)
  }

  reply = @lead.post_call(Server.dimensions.set_archived(@ids[Int(item)], is_archived))
  expect reply.status() == if is_allowed { 200 } else { 400 }
  if not is_allowed { return }
  @models[item].is_archived = is_archived
  if not is_archived and @models[item].has_missed_rewording { @models[item].unconfirm() }
  @bring_back()
}

fn World.bring_back(edit self) {
  is_here = @tom.send(Server.account.me()).role is :stowage
  for _, edit model in @models {
    if is_here and not model.is_archived and model.toms_aside.take() is some(stated) {
      model.limits[:tom] = stated
    }
  }

  @reopen_excluded()
}

fn World.replace_tom(edit self) {
  @lead.send(Server.people.set_role(@tom_id, :observer))
  for item in Item.all {
    left =
      look(@tia, @ids[Int(item)]).limits.first_where(it => it.specialist == "Tom") else continue
    if @tia.post_call(Server.handover.replace(@ids[Int(item)], @tom_id, Seen.of(left.range)))
          .status()
        == 200 {
      edit model = @models[item]
      model.toms_aside = model.limits.swap_remove(:tom)
    }
  }
}

fn World.make(edit self, move: Move) {
  match move {
    :state(who, item, one, other) => {
      stretch = if parts_of(item).is_empty() { 1 } else { 3 }
      @state(who, item, stretch * min(one, other), stretch * max(one, other))
    }
    :relax(who) => {
      for item in Item.all { @state(who, item, -3, 9) }
    }
    :step(item, one, other) => @step(item, min(one, other), max(one, other))
    :step_all(one, other) => {
      for item in Item.all { @make(:step(item, one, other)) }
    }
    :reword(item) => @reword(item)
    :set_archived(item, is_archived) => @set_archived(item, is_archived)
    :replace_tom => @replace_tom()
    :bring_tom_back => {
      @lead.send(Server.people.set_role(@tom_id, :stowage))
      @bring_back()
    }
  }
}

fn World.status_of(self, whole: Item) -> Status {
  (model, parts) = (@models[whole], parts_of(whole).map(((_, part)) => copy @models[part]))
  if parts.any(it => it.is_reopened) { return :reopened }
  if model.shared().is_empty() or is_out_of_reach(@models, whole) { return :conflict }
  if not model.is_heard() or sums(@models, whole).is_empty() { return :waiting }
  if parts.all(it => it.agreed.size == 1) { return :settled }
  if parts.any(it => not it.agreed.is_empty()) { :narrowing } else { :ready }
}

fn World.check(self) {
  for i, shown in @tia.send(Server.dimensions.list()) {
    item = Item.all[i]
    expect shown.unheard.is_empty() == @models[item].is_heard()
    if parts_of(item).is_empty() {
      expect (shown.status is :reopened) == @models[item].is_reopened
      for at, whole in stack_ups_of(item) { @check_leeway(item, whole, shown.stack_ups[at].leeway) }
      continue
    }

    all = sums(@models, item).sorted()
    expect shown.span == all.last().map(high => Span { low: Sum(all[0]), high: Sum(high) })
    expect shown.status == @status_of(item) and not is_broken(@models, item)
  }
}

fn World.check_leeway(self, part: Item, whole: Item, leeway: Leeway) {
  for value in values_from(-3, 9) {
    after = @after_step(part, [value])
    fits =
      after[whole].is_archived or not (is_out_of_reach(after, whole) or is_broken(after, whole))
    expect fits == match leeway {
      :undecided => true
      :range(left) => left.has(Value(value))
      :nothing => false
    }
  }
}

// No move reopens an item twice, so it's mailed just if it's reopened now and wasn't before.
fn World.check_mail(self, before: Map<Item, Model>, move: Move, since: Checkpoint) {
  mover = if move is :state(who, _, _, _) | :relax(who) { who.name } else { "lead" }
  sent = mails(since)
  for item, model in @models {
    everyone = [Text("lead")] + model.limits.map((who, _) => Text(who.name))
    is_mailed = model.is_reopened and not before[item].is_reopened
    about_it = sent.filter(it => it.contains("/dimensions/{@ids[Int(item)]}"))
    expect recipients(about_it)
      == everyone.filter(it => is_mailed and it != mover).sorted().join(" ")
    for one in about_it {
      was = before[item]
      agreed = Range { low: Value(was.agreed[0]), high: Value(was.agreed[was.agreed.size - 1]) }
      expect one.body.starts_with("{was.name} was agreed at {agreed.in_words("mm")}.")
      expect one.body.contains("now called {model.name}.") == (model.name != was.name)
      expect one.header("subject") == "Reopened: {model.name}"
    }
  }
}

test "whatever the team does, stack-ups refuse and reopen just what they should" (moves: Moves) {
  set_time_limit(5m)
  play(() => {
    var world = new_world()
    for move in Who.all.map(who => Move.relax(who))
        + moves
        + [Move.bring_tom_back]
        + Item.all.map(item => Move.set_archived(item, false)) {
      (before, since) = (copy world.models, checkpoint())
      world.make(move)
      world.check()
      world.check_mail(before, move, since)
    }
  })
}

// Draws what a team might do, and checks after each move that what the specialists rely on is still
// true. The model has only what each person last did, and knows nothing of how that's saved.
import calls { Edit, Seen }
import server/scenarios { TestClient }
import ../share/details { Details }
import ../share/disciplines { Discipline }
import ../share/positions { Position }
import ../share/ranges
import ../share/roles { Role }
import ./account { signed_in }
import ./dimensions
import ./handover
import ./main { play }
import ./people { invited }
import ./team { look, narrowing, position, setting, withdrawing }

with scenarios

type Who = bea | ben | cy
type Which = axle | strut

// One is in conflict with another, and each holds a value that the lead may try.
table Choice | low: ranges.Value | high: ranges.Value {
  lower      | 120               | 135
  upper      | 140               | 160
  wide       | 100               | 200
}

// Those that have the same meaning differ only in case, spacing or hidden characters.
table Wording | meaning: Int | name_ending: Str   | description: Str {
  plain       | 1            | " diameter"        | ""
  shouted     | 1            | "  DIA\u{ad}METER" | " "
  radius      | 2            | " radius"          | ""
  described   | 3            | " diameter"        | "At the bearing."
  respaced    | 3            | " diameter"        | "at the\nbearing.\u{200b}"
}

type Absence = disabled | observer | in_stowage

type Move =
  | state(Who, Which, Choice)
  | withdraw(Who, Which)
  | replace(leaver: Who, Absence)  // They leave, and the others replace whatever they can.
  | give_role(Who, Role)
  | enable(Who)
  | put_back(Who)
  | reword(Which, Wording)
  | settle(Which, Choice)
  | set_archived(Which, Bool)

type Moves = List<Move> where 20 <= it.size <= 30

data Person { client: TestClient, id: Text, role: Role = :brakes, is_disabled: Bool = false }
data Stated { discipline: Discipline, position: Position }

type World {
  lead: TestClient,
  people: List<Person>,
  ids: List<Text>,
  stated: Map<(Who, Which), Stated> = Map(),
  wordings: List<Wording> = [:plain, :plain],
  saved_since_rewording: Set<(Who, Which)> = Set(),
}

// Everyone is in brakes, and has limits on both dimensions.
fn new_world() -> World {
  lead = signed_in("lead")
  var world = World {
    lead,
    people: Who.all.map(who => {
      (client, id) = invited(who.name, :brakes)
      Person { client, id }
    }),
    ids: Which.all.map(which => lead.send(Server.dimensions.add(details_for(which, :plain), "mm"))),
  }

  for which in Which.all {
    for who in Who.all {
      world.make(:state(who, which, if who is :bea { :lower } else { :wide }))
    }
  }

  world
}

fn details_for(which: Which, wording: Wording) -> Details {
  Details {
    name: "{which.name}{wording.name_ending}",
    description: wording.description,
    asked: [:brakes],
  }
}

// Many moves are refused, and those change nothing in the model.
fn World.make(edit self, move: Move) {
  match move {
    :state(who, which, choice) => {
      (person, id) = (copy @people[Int(who)], copy @ids[Int(which)])
      if not person.is_specialist() { return }
      typed = position(choice.low, choice.high, "{who.name} wants it {choice.name}.")
      if person.client.post_call(setting(person.client, id, typed)).status() == 200 {
        discipline = person.role.discipline else panic("they aren't a specialist")
        @stated[(who, which)] = Stated { discipline, position: typed }
        _ = @saved_since_rewording.add((who, which))
      }
    }
    :withdraw(who, which) => {
      (person, id) = (copy @people[Int(who)], copy @ids[Int(which)])
      if not person.is_specialist() { return }
      if look(person.client, id).my_position is none { return }
      if person.client.post_call(withdrawing(person.client, id)).status() == 200 {
        _ = @stated.swap_remove((who, which))
      }
    }
    :replace(leaver, absence) => {
      match absence {
        :disabled => @set_disabled(leaver, true)
        :observer => @make(:give_role(leaver, :observer))
        :in_stowage => @make(:give_role(leaver, :stowage))
      }

      @replace_everywhere(@people[Int(leaver)].id)
    }
    :give_role(who, role) => {
      @lead.send(Server.people.set_role(@people[Int(who)].id, role))
      @people[Int(who)].role = role
    }
    :enable(who) => @set_disabled(who, false)
    :put_back(who) => {
      @make(:give_role(who, :brakes))
      @check()
      @make(:enable(who))
    }
    :reword(which, wording) => @reword(which, wording)
    :settle(which, choice) => {
      step = narrowing(@lead, @ids[Int(which)], choice.high, choice.high)
      if @lead.post_call(step).status() == 200 { expect @has_heard_brakes(which) }
    }
    :set_archived(which, is_archived) =>
      @lead.send(Server.dimensions.set_archived(@ids[Int(which)], is_archived))
  }
}

fn World.reword(edit self, which: Which, wording: Wording) {
  before = look(@lead, @ids[Int(which)])
  if before.is_archived { return }
  _ = @lead.send(
    Server.dimensions.update(before.id, Edit.of(before.details, details_for(which, wording)))
  )
  agreement = look(@lead, before.id).agreement
  if wording.meaning == @wordings[Int(which)].meaning {
    expect agreement == before.agreement
  } else {
    expect agreement?.is_reopened != false
    for who in Who.all { _ = @saved_since_rewording.swap_remove((who, which)) }
  }

  @wordings[Int(which)] = wording
}

// Whether brakes has limits in force that were saved for what the dimension now means.
fn World.has_heard_brakes(self, which: Which) -> Bool {
  in_force = look(@lead, @ids[Int(which)]).limits
  Who.all.any(who => {
    @saved_since_rewording.has((who, which))
      and in_force.any(it => it.specialist_id == @people[Int(who)].id and it.discipline is :brakes)
  })
}

fn Person.is_specialist(self) -> Bool { not @is_disabled and @role.discipline is not none }

fn World.set_disabled(edit self, who: Who, is_disabled: Bool) {
  edit person = @people[Int(who)]
  if person.is_disabled == is_disabled { return }
  @lead.send(Server.people.set_disabled(person.id, is_disabled))
  person.is_disabled = is_disabled
  if not is_disabled { person.client = signed_in(who.name) }
}

fn World.replace_everywhere(self, leaver_id: Str) {
  for id in @ids {
    left = look(@lead, id).limits.first_where(it => it.specialist_id == leaver_id) else continue
    for person in @people {
      _ = person.client.post_call(Server.handover.replace(id, leaver_id, Seen.of(left.range)))
    }
  }
}

fn World.check(self) {
  for which in Which.all {
    shown = look(@lead, @ids[Int(which)])
    if shown.is_archived { continue }
    for who in Who.all {
      (person, stated) = (@people[Int(who)], @stated.get((who, which)))
      in_force = shown.limits.first_where(it => it.specialist_id == person.id).map(it => Stated {
        discipline: it.discipline,
        position: Position { range: it.range, reason: it.reason },
      })

      // Only someone who has left may be without their limits, and nobody has any but their last.
      is_here = person.is_specialist() and person.role.discipline == stated?.discipline
      if is_here or in_force is not none { expect in_force == stated }
    }

    expect shown.unheard.is_empty() == @has_heard_brakes(which)
    if shown.agreement is some(agreed) and not agreed.is_reopened {
      expect shown.limits.all(it => it.range.holds(agreed.range))
    }
  }
}

test "whatever the team does, nothing is settled behind a specialist's back" (moves: Moves) {
  set_time_limit(5m)
  play(() => {
    var world = new_world()
    for move in moves {
      world.make(move)
      world.check()
    }

    // This brings out whatever was lost on the way.
    for move in Who.all.map(who => Move.put_back(who))
        + Which.all.map(which => Move.set_archived(which, false)) {
      world.make(move)
      world.check()
    }
  })
}

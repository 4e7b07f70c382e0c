// Runs generated contests on the server and on a model that has no spans or finishes. The model
// keeps a list of the seconds that each contestant was charged for, and a credit strikes some out.
import server/scenarios { Reply, TestClient, checkpoint, kill, move_clock, start, wait }
import ./scene {
  admit_at, check_in, coach, credit, decide, interruptions_of, move_to, offer, pause_room,
  placings_of, polish, refusal, release_contest, repair, report_failure, report_own_fault, rescue,
  restore, resume_room, saved_work, snapshot_report, started_room, time_of_day, with_fault,
  with_server,
}
import ./workstation { Setup }

with scenarios

type Who = jan | zofia | zuzanna  // The last is a latecomer.
type Pc = Int where 0 <= it <= 2
type Few = Int where 1 <= it <= 8
type Lag = Int where 0 <= it <= 2    // in revisions
type Gap = Int where 29 <= it <= 33  // around the longest that goes unnoticed

type Action =
  | pass(Few)
  | report_own(Pc, Gap)     // The whole room was silent until then.
  | die_unnoticed(Pc, Few)  // It's reported after that many seconds.
  | go_silent(Pc, Gap)      // Nobody reports it, and the others go on checking in.
  | stop_server(Gap)
  | reimage(Pc)  // to the rescue image, or back
  | mend(Pc)
  | move(Who, Pc, accepts_rescue: Bool, silence: Gap?)  // The whole room was silent until then.
  | admit(Pc, silence: Gap?)
  | load(Who)
  | save(Pc, Who)
  | fall_behind(Pc, Who, Lag, has_fault: Bool)
  | pause_or_resume
  | grant(Who?, ago: Few, seconds: Few)
  | rule(Who, is_approved: Bool)
  | release
  | crash

type Actions = List<Action> where it.size <= 24

data Outage { reason: Text, from: Int, to: Int? = none, is_pending: Bool = true }

data Player {
  length: Int,
  pc: Int?,
  assignment: Text = "",
  revision: Int = 0,
  charged: List<Int> = [],
  outages: List<Outage> = [],
  needs: Setup = polish,
  accepted: Setup? = none,
  placings: List<Text> = [],
}

data Model {
  now: Int = 0,
  players: List<Player>,
  room_seconds: List<Int> = [],  // those that weren't paused or credited to the room
  heard_at: List<Int> = [0, 0, 0],
  setups: List<Setup> = [polish, polish, polish],
  is_broken: List<Bool> = [false, false, false],
  is_paused: Bool = false,
  is_released: Bool = false,
}

fn Outage.describe(self) -> Text {
  if @to is some(to) { "{@reason} {@from} to {to}" } else { "{@reason} {@from} onward" }
}

fn Player.seconds_left(self) -> Int { @length - @charged.size }
fn Player.is_cut_off(self) -> Bool { @outages.any(outage => outage.to is none) }
fn Player.has_gone_home(self) -> Bool { @outages.any(it => it.to is none and not it.is_pending) }
fn Player.is_done(self) -> Bool { @seconds_left() == 0 and @owed() == 0 }

fn Player.strike_out(edit self, from: Int, to: Int) {
  @charged.retain(second => not (from <= second < to))
}

fn Player.owed(self) -> Int {
  @charged.count(
    second => @outages.any(it => it.is_pending and it.from <= second < (it.to else second + 1))
  )
}

fn code_of(who: Who, revision: Int) -> Text {
  if revision == 0 { "" } else { "{who.name} {revision}" }
}

fn Model.present(self) -> List<Who> { Who.all.filter(who => Int(who) < @players.size) }

fn Model.may_work(self, player: Player) -> Bool {
  player.seconds_left() > 0 and not player.is_cut_off() and not @is_paused
}

fn Model.pass(edit self, seconds: Int) {
  wait(Duration.from_seconds(seconds))
  for second in @now..@now + seconds {
    if not @is_paused { @room_seconds.push(second) }
    for edit player in @players {
      if not @is_paused and player.seconds_left() > 0 { player.charged.push(second) }
    }
  }

  @now += seconds
}

fn Model.hear_from(edit self, pcs: [TestClient], pc: Int) {
  expect check_in(pcs[pc], @setups[pc]).status() == 200
  from = replace(edit @heard_at[pc], @now)
  for edit player in @players {
    if player.pc != pc or player.is_cut_off() or @now - from <= 30 { continue }
    if player.charged.any(second => from <= second) {
      player.outages.push(Outage { reason: "silent", from, to: @now })
    }
  }
}

fn Model.break_down(edit self, pc: Int, reason: Str) {
  @is_broken[pc] = true
  for edit player in @players {
    if player.pc != pc or @is_released { continue }
    player.pc = none
    player.accepted = none
    if not player.is_cut_off() { player.outages.push(Outage { reason, from: @heard_at[pc] }) }
  }
}

fn Model.restoring_at(self, pc: Int) -> Who? {
  for who in @present() {
    player = @players[Int(who)]
    if player.pc == pc and player.is_cut_off() and not player.is_done() { return who }
  }

  none
}

// Expects the reply to carry this contestant's saved work, or with none, nobody's.
fn Model.expect_work(self, reply: Reply, whose: Who?) {
  expect reply.contains(`"restore"`) == (whose is not none)
  who = whose else return
  revision = @players[Int(who)].revision
  expect reply.int_at("restore.revision") == revision
  expect reply.text_at("restore.content") == code_of(who, revision)
}

fn Model.objection_to(self, pc: Int) -> Text? {
  if @is_broken[pc] { return "out_of_service" }
  if @players.any(player => player.pc == pc) { return "workstation_taken" }
  if @now - @heard_at[pc] > 30 { return "silent_workstation" }
  none
}

fn Model.objection_to_move(self, player: Player, pc: Int, accepted: Setup?) -> Text? {
  if @is_released { return "released" }
  if player.is_done() { return "finished" }
  if @objection_to(pc) is some(code) { return code }
  if @setups[pc] != player.needs and accepted != @setups[pc] { return "wrong_setup" }
  none
}

fn Model.objection_to_admission(self, pc: Int) -> Text? {
  if @is_released { return "released" }
  if @present().has(:zuzanna) { return "already_seated" }
  @objection_to(pc)
}

fn expect_answer(reply: Reply, objection: Text?) {
  match objection {
    some(code) => { expect refusal(reply) == "409 {code}" }
    none => { expect reply.status() == 200 }
  }
}

fn Model.place(edit self, who: Who, pc: Int, accepted: Setup?) {
  edit player = @players[Int(who)]
  player.pc = pc
  player.accepted = accepted
  player.placings.push("pc-{pc + 1} at {@now} with {@setups[pc].keyboard}")
}

fn Action.contestant(self) -> Who? {
  match self {
    :move(who, _, _, _) | :load(who) | :save(_, who) | :fall_behind(_, who, _, _) | :rule(who, _) =>
      who
    :grant(whom, _, _) => whom
    else => none
  }
}

// Takes the action on both the server and the model.
fn Model.act(edit self, pcs: [TestClient], action: Action) {
  if action.contestant() is some(named) and not @present().has(named) { return }
  match action {
    :pass(seconds) => @pass(seconds)
    :report_own(pc, seconds) => {
      @pass(seconds)
      expect report_own_fault(pcs[pc], @setups[pc]).status() == 200
      @break_down(pc, "Smoke")
    }
    :die_unnoticed(pc, seconds) => {
      @pass(seconds)
      expect report_failure("pc-{pc + 1}").status() == 200
      @break_down(pc, "No picture")
    }
    :go_silent(pc, seconds) => {
      @pass(15)
      for other in 0..pcs.size {
        if other != pc { @hear_from(pcs, other) }
      }

      @pass(seconds - 15)
    }
    :stop_server(seconds) => {
      kill()
      @pass(seconds)
      start([])
    }
    :reimage(pc) => @setups[pc] = if @setups[pc] == polish { rescue } else { polish }
    :mend(pc) => {
      expect repair("pc-{pc + 1}").status() == 200
      @is_broken[pc] = false
    }
    :move(who, pc, accepts_rescue, silence) => {
      @pass(silence else 0)
      accepted = if accepts_rescue { some(rescue) } else { none }
      objection = @objection_to_move(@players[Int(who)], pc, accepted)
      expect_answer(move_to(who.name, "pc-{pc + 1}", accepted), objection)
      if objection is not none { return }
      if @players[Int(who)].pc is some(vacated) { @break_down(vacated, "Leak") }
      @place(who, pc, accepted)
    }
    :admit(pc, silence) => {
      @pass(silence else 0)
      objection = @objection_to_admission(pc)
      expect_answer(admit_at("zuzanna", "pc-{pc + 1}"), objection)
      if objection is not none { return }
      length = @players[0].length
      @players.push(Player {
        length,
        pc,
        charged: @room_seconds.first_items(length),
        outages: [Outage { reason: "Late bus", from: 0 }],
        needs: @setups[pc],
      })

      @place(:zuzanna, pc, none)
    }
    :load(who) => {
      edit player = @players[Int(who)]
      pc = player.pc else return
      if not player.is_cut_off() or player.is_done() { return }
      expect check_in(pcs[pc], @setups[pc]).int_at("restore.revision") == player.revision
      is_match = @setups[pc] == player.needs or player.accepted == @setups[pc]
      expect restore(pcs[pc], @setups[pc]) == if is_match { "restored" } else { "wrong_setup" }
      if is_match { player.outages[player.outages.size - 1].to = @now }
    }
    :save(pc, who) => {
      player = @players[Int(who)]
      is_accepted = player.pc == pc and @may_work(player)
      receipt = offer(
        pcs[pc],
        player.assignment,
        player.revision + 1,
        code_of(who, player.revision + 1),
        @setups[pc],
      )
      expect (receipt == "saved") == is_accepted
      if is_accepted { @players[Int(who)].revision += 1 }
    }
    :fall_behind(pc, who, lag, has_fault) => {
      player = @players[Int(who)]
      report =
        snapshot_report(player.assignment, max(player.revision - lag, 0), "stale", @setups[pc])
      reply = pcs[pc].post("/check-in", if has_fault { with_fault(report) } else { report })
      is_outdated = player.pc == pc and @may_work(player)
      expect (reply.text_at("snapshot") == "outdated") == is_outdated
      if has_fault { @break_down(pc, "Smoke") }
      @expect_work(reply, if is_outdated { who } else { @restoring_at(pc) })
    }
    :pause_or_resume => {
      reply = if @is_paused { resume_room() } else { pause_room() }
      expect reply.status() == if @is_released { 409 } else { 200 }
      @is_paused = not @is_paused and not @is_released
    }
    :grant(whom, ago, seconds) => {
      from = max(@now - ago, 0)
      to = from + seconds
      reply = credit(whom.map(who => who.name), time_of_day(from), time_of_day(to))
      expect reply.status() == if @is_released { 409 } else if to > @now { 400 } else { 200 }
      if reply.status() == 200 and whom is none {
        @room_seconds.retain(second => not (from <= second < to))
      }

      for who in @present() {
        if reply.status() == 200 and (whom else who) == who {
          @players[Int(who)].strike_out(from, to)
        }
      }
    }
    :rule(who, is_approved) => {
      edit player = @players[Int(who)]
      index = player.outages.find_where(outage => outage.is_pending) else return
      outage = copy player.outages[index]
      is_refused = @is_released or (is_approved and outage.to is none)
      reply = decide(who.name, if is_approved { "approve" } else { "reject" }, index + 1)
      expect reply.status() == if is_refused { 409 } else { 200 }
      if is_refused { return }
      player.outages[index].is_pending = false
      if is_approved and outage.to is some(to) { player.strike_out(outage.from, to) }
    }
    :release => {
      is_due = not @is_released and not @is_paused and @players.all(player => player.is_done())
      expect release_contest().status() == if is_due { 200 } else { 409 }
      @is_released = @is_released or is_due
    }
    :crash => {
      kill()
      start([])
    }
  }
}

// Has every machine check in, notes which spares the server picked, and compares the rest.
fn Model.compare(edit self, pcs: [TestClient]) {
  for pc in 0..pcs.size { @hear_from(pcs, pc) }
  for number, pc in pcs {
    orders = check_in(pc, @setups[number])
    expect orders.text_at("now") == "2027-03-01T{time_of_day(@now)}Z"
    var is_open = false
    if orders.contains(`"contestant"`) and not @is_broken[number] {
      who = Who.from_name(orders.text_at("contestant.id")) else panic("an unknown contestant")
      expect (@players[Int(who)].pc else number) == number
      if @players[Int(who)].pc is none {
        expect @setups[number] == @players[Int(who)].needs
          and not @players[Int(who)].has_gone_home()
      }

      @players[Int(who)].pc = number
      @players[Int(who)].assignment = orders.text_at("assignment")
      is_open = @may_work(@players[Int(who)])
    }

    expect (orders.text_at("instruction") == "open") == is_open
    @expect_work(orders, @restoring_at(number))
  }

  shown = coach().get("/contests/1")
  for who in @present() {
    player = @players[Int(who)]
    expect shown.int_at("contestants.{Int(who)}.seconds_left") == player.seconds_left()
    expect shown.int_at("contestants.{Int(who)}.pending_seconds") == player.owed()
    expect interruptions_of(who.name) == player.outages.map(outage => outage.describe())
    expect saved_work(who.name).starts_with("{player.revision} ")
    expect placings_of(who.name) == player.placings

    has_spare = [0, 1, 2].any(pc => @objection_to(pc) is none and @setups[pc] == player.needs)
    expect player.pc is not none or player.is_done() or player.has_gone_home() or not has_spare
    expect player.is_done() or not @is_released
  }

  for path in ["/solutions", "/contests/1/solutions"] {
    expect (pcs[2].get(path).status() == 200) == @is_released
  }
}

fn play(length: Int, actions: [Action]) {
  with_server(() => {
    pcs = started_room(length).machines()
    began = checkpoint().at
    var model = Model { players: [Player { length, pc: 1 }, Player { length, pc: 0 }] }
    model.compare(pcs)
    for action in actions {
      model.act(pcs, action)
      model.compare(pcs)

      // Each request takes a few simulated milliseconds, which would add up to whole seconds.
      move_clock(Duration.from_ms(began + model.now * 1000 - checkpoint().at))
    }
  })
}

test "the server agrees with a model that counts each second" (actions: Actions) {
  set_time_limit(5m)
  play(each(12, 75), actions)  // One ends within a gap, and the other has room for two.
}

test "they agree when a second machine fails during the wait for a ruling" {
  play(12, [
    :pass(8),
    :die_unnoticed(0, 6),
    :load(:zofia),
    :release,
    :die_unnoticed(2, 3),
    :mend(0),
    :rule(:zofia, true),
    :pause_or_resume,
    :pass(2),
    :load(:zofia),
    :pause_or_resume,
    :pass(8),
    :rule(:zofia, true),
    :save(0, :zofia),
    :grant(none, 8, 8),
    :pass(8),
    :release,
    :grant(:jan, 8, 1),
  ])
}

test "they agree when silences overlap a pause, a failure and a late credit" {
  play(75, [
    :go_silent(0, 30),
    :stop_server(31),
    :pause_or_resume,
    :go_silent(1, 33),
    :pause_or_resume,
    :report_own(0, 32),
    :go_silent(2, 31),
    :load(:zofia),
    :rule(:zofia, false),
    :rule(:zofia, false),
    :rule(:jan, false),
    :release,
    :rule(:jan, true),
    :go_silent(1, 31),
    :release,
    :rule(:jan, false),
    :release,
    :stop_server(33),
  ])
}

test "they agree when machines change their setups before and after a move" {
  play(75, [
    :reimage(0),
    :die_unnoticed(0, 2),
    :reimage(2),
    :load(:zofia),
    :reimage(2),
    :load(:zofia),
    :reimage(2),
    :mend(0),
    :report_own(2, 29),
    :reimage(0),
    :load(:zofia),
  ])
}

test "they agree when a judge moves one contestant twice, and admits another after the finish" {
  play(12, [
    :save(0, :zofia),
    :reimage(2),
    :move(:zofia, 2, false, none),
    :move(:zofia, 2, true, none),
    :save(0, :zofia),
    :pass(3),
    :load(:zofia),
    :mend(0),
    :move(:zofia, 0, false, 30),
    :grant(none, 8, 8),
    :mend(2),
    :admit(2, 31),
    :admit(2, 30),
    :release,
    :load(:zuzanna),
    :rule(:zuzanna, true),
    :save(2, :zuzanna),
    :die_unnoticed(2, 4),
    :mend(2),
    :load(:zuzanna),
  ])
}

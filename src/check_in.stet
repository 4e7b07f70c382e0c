// The routes that a workstation calls.
import json { Json }
import time { Timestamp }
import server/http { Request, Response }
import server/rules
import server/verbs { Verbs }
import ./access { WorkstationCaller }
import ./clock { Second, second_of, timestamp }
import ./names { Fault, label_of }
import ./papers { document_reply_cpu }
import ./room
import ./silences
import ./state {
  State, database, transfers_add_up, transfers_keep_interruptions, transfers_keep_silence,
}
import ./status { Instruction, Status }
import ./transfers
import ./views { ContestantView, contestant_view }
import ./work { Outcome, Receipt, Snapshot, Work }
import ./workstation { Contact, Setup, check_in_seconds }

pub fn add_routes(edit router: http.Router<Text>) {
  router.with(
    http.Options { max_body: 8 << 20, cpu: 1s },
    group => group.write("POST /check-in", answer),
  )
  router.with(
    http.Options { cpu: document_reply_cpu },
    group => group.read("GET /problems", send_problems),
  )
}

data Report is Json { setup: Setup, snapshot: Snapshot?, fault: Fault? }

pub data Orders is Json {
  instruction: Instruction,
  status: Status,
  now: Timestamp,
  check_in_seconds: Int,
  has_solutions: Bool,
  snapshot: Receipt?,
  assignment: Text? = none,
  restore: Work? = none,  // the saved work, for a spare or after an outdated snapshot
  starts_at: Timestamp? = none,
  contestant: ContestantView? = none,
}

fn answer(by: WorkstationCaller, request: Request, report: Report) -> Response {
  // A stored reply would be out of date, and a check-in does no harm when it's repeated.
  caller = rules.caller(by.caller).ignore_idempotency_key()
  database.write(request, caller, (state, tx) => {
    now = second_of(tx.now)
    spec at_first = state
    outcome = record_report(edit state, tx.user_id, report, now)
    spec recorded = state

    // Only a failure or a free machine can lead to a transfer.
    if report.fault is not none or room.sitting_at(state, tx.user_id) is none {
      transfers.assign_spares(edit state, edit tx)
    }

    // The rules compare the start of the change with its end, so the steps' claims are joined.
    proof transfers_add_up(at_first, recorded, state, now)
    proof transfers_keep_interruptions(at_first, state, now)
    proof transfers_keep_silence(at_first, recorded, state, tx.user_id, now)
    prove state.has_only_fit_moves(at_first, now)

    http.json_of(200, orders_for(state, tx.user_id, outcome, now))
  })
}

fn record_report(edit state: State, name: Str, report: Report, now: Second) -> Outcome? {
  claim state.workstations.differs_only_at(old state.workstations, name)
  claim if succeeds {
    state.differs_only_by_transfers(old state, now)
      and state.has_moved_nobody(old state)
      and state.has_recorded_silence(old state, name, now)
  }

  spec at_first = state
  outcome = report.snapshot.map(
    snapshot => room.answer_snapshot(edit state, name, report.setup, snapshot, now)
  )

  // A spare that has just restored the work was sound until now, with the setup that's needed.
  contact = Contact { at: now, setup: report.setup }
  if outcome?.receipt is some(:restored) { record_contact(edit state, name, contact) }
  spec received = state

  // This comes after the snapshot, to save a failing machine's last work. It comes before the new
  // contact, since the lost time counts from when the machine was last known to be sound.
  match report.fault {
    some(fault) => transfers.take_out_of_service(edit state, name, label_of(fault), now)
    none => silences.record_gap(edit state, name, now)
  }

  proof transfers_add_up(at_first, received, state, now)
  proof transfers_keep_silence(at_first, received, state, name, now)

  record_contact(edit state, name, contact)
  outcome
}

fn record_contact(edit state: State, name: Str, contact: Contact) {
  _ = state.workstations.update(name, workstation => { workstation.last_contact = contact })
}

pub fn orders_for(state: State, workstation: Str, outcome: Outcome?, now: Second) -> Orders {
  status = room.status_of(state, workstation, now)
  var orders = Orders {
    instruction: status.instruction,
    status,
    now: timestamp(now),
    check_in_seconds,
    has_solutions: state.contests.get(state.current_id)?.released_at is not none,
    snapshot: outcome?.receipt,
    restore: outcome?.restore,
  }

  if room.sitting_at(state, workstation) is some(sitting) {
    orders.assignment = sitting.seat.assignment?.id
    if status is :restoring {
      orders.restore = state.saved_work(state.current_id, sitting.contestant)
    }

    orders.starts_at = sitting.contest.starts_at.map(at => timestamp(at))
    orders.contestant = contestant_view(sitting.contest, sitting.contestant, sitting.seat, now)
  }

  orders
}

data Problems is Json { problems: Text }

fn send_problems(by: WorkstationCaller, request: Request) -> Problems {
  now = second_of(Clock.now())
  name = copy by.caller.id
  Problems { problems: database.read(request, state => room.problems_for(state, name, now)) }
}

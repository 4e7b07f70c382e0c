// The routes that a workstation calls.
import json { Json }
import time { Timestamp }
import server/http { Request, Response }
import server/rules
import server/verbs { Verbs }
import ./access { Machine }
import ./clock { second_of, timestamp }
import ./machine { Contact, Setup, check_in_seconds }
import ./state { database }

pub fn add_routes(edit router: http.Router<Text>) { router.write("POST /check-in", answer) }

data Report is Json { setup: Setup }

data Orders is Json { now: Timestamp, check_in_seconds: Int }

fn answer(machine: Machine, request: Request, report: Report) -> Response {
  // A stored reply would be out of date, and a check-in does no harm when it's repeated.
  caller = rules.caller(machine.caller).ignore_idempotency_key()
  database.write(request, caller, (state, tx) => {
    now = second_of(tx.now)
    _ = state.workstations.update(tx.user_id, workstation => {
      workstation.last_contact = Contact { at: now, setup: report.setup }
    })

    http.json_of(200, Orders { now: timestamp(now), check_in_seconds })
  })
}

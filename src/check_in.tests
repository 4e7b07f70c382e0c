import server/scenarios { count_writes_containing, move_clock, wait }
import ./scene {
  assignment_of, begin, check_in, coach, judge, offer, problems, refusal, repair, report_own_fault,
  restore, run_until, saved_work, seated_room, shown_for, snapshot_report, started_room, told,
  with_fault, with_server,
}

with scenarios

test "a workstation waits, opens the problems and locks, each on the second" {
  with_server(() => {
    pcs = seated_room()
    expect told(pcs.zofia) == "wait before_start"
    _ = begin(10)
    wait(9s)
    expect told(pcs.zofia) == "wait before_start"
    expect check_in(pcs.zofia).text_at("starts_at") == "2027-03-01T09:00:10Z"
    expect refusal(pcs.zofia.get("/problems")) == "403 not_open"

    wait(1s)
    expect told(pcs.zofia) == "open working" and told(pcs.spare) == "wait spare"
    expect pcs.zofia.get("/problems").text_at("problems") == problems
    expect refusal(pcs.spare.get("/problems")) == "403 not_open"

    run_until(609, [pcs.zofia])
    last = check_in(pcs.zofia)
    expect last.text_at("instruction") == "open" and last.int_at("contestant.seconds_left") == 1
    expect last.text_at("contestant.finishes_at") == "2027-03-01T09:10:10Z"

    wait(1s)
    expect told(pcs.zofia) == "lock finished"
    expect refusal(pcs.zofia.get("/problems")) == "403 not_open"
  })
}

test "a check-in that repeats an idempotency key gets today's answer" {
  with_server(() => {
    pc = seated_room().zofia.with_header("idempotency-key", "same")
    expect told(pc) == "wait before_start"
    _ = begin(0)
    expect told(pc) == "open working"
  })
}

test "a long fault is cut to 200 characters, and the work that came with it is saved" {
  with_server(() => {
    pcs = started_room()
    kept = "ż".repeat(200)
    report = snapshot_report(assignment_of(pcs.zofia), 1, "last")
    reply = pcs.zofia.post("/check-in", with_fault(report, kept + "x".repeat(5000)))
    expect reply.status() == 200
    expect reply.text_at("snapshot") == "saved" and reply.text_at("status") == "out_of_service"
    expect judge().get("/workstations").text_at("workstations.0.fault") == kept
    expect shown_for("zofia", "interruptions.0.reason") == kept

    orders = check_in(pcs.spare)
    expect orders.int_at("restore.revision") == 1 and orders.text_at("restore.content") == "last"
  })
}

test "an empty fault, one that isn't UTF-8 and a person's long reason record nothing" {
  with_server(() => {
    pc = started_room().jan
    report = snapshot_report(assignment_of(pc), 1, "last")
    expect pc.post("/check-in", with_fault(report, "")).status() == 400

    // The bad byte is past the part that would be kept.
    latin2 = with_fault(report, "x".repeat(300) + "~").bytes.replace("~", [0xbf])
    expect pc.call_with_bytes("POST", "/check-in", latin2).status() == 400

    reason = json.object().put("reason", "ż".repeat(201)).finish()
    expect coach().post("/workstations/pc-2/failure", reason).status() == 400
    expect shown_for("jan", "status") == "working" and saved_work("jan") == "0 "
    expect pc.call_with_bytes("POST", "/check-in", report).text_at("snapshot") == "saved"
  })
}

type Phrase = Text where not it.is_empty()

test "whatever a fault says, the work is saved and the machine fails" (phrase: Phrase) {
  fault = phrase.repeat(each(1, 200, 201))
  var kept = ""
  for character in fault.char_list().first_items(200) { kept.push_char(character) }

  with_server(() => {
    pcs = started_room()
    report = with_fault(snapshot_report(assignment_of(pcs.zofia), 1, "last"), fault)
    expect pcs.zofia.post("/check-in", report).text_at("snapshot") == "saved"
    expect judge().get("/workstations").text_at("workstations.0.fault") == kept
    expect check_in(pcs.spare).text_at("restore.content") == "last"
  })
}

type Deed = stay_silent | save | report_fault | restore | get_repaired
type Deeds = List<(Bool, Deed)> where it.size <= 12

// If one saved the whole room again, then the time for everyone's would grow with its square.
test "no check-in saves anything of a contestant whom it doesn't concern" (deeds: Deeds) {
  with_server(() => {
    pcs = started_room()
    writes_of_jan = count_writes_containing("Uczeń jan")
    expect writes_of_jan > 0

    // Zofia goes back and forth between these two machines.
    for revision, (is_first, deed) in deeds {
      (name, pc) = if is_first { ("pc-1", pcs.zofia) } else { ("pc-3", pcs.spare) }

      // A real wait would let the store compact its journal, which writes every row.
      if deed is :stay_silent { move_clock(31s) }
      orders = check_in(pc)
      status = orders.text_at("status")
      match deed {
        :save if status == "working" => {
          expect offer(pc, orders.text_at("assignment"), revision + 1, "int main") == "saved"
        }
        :restore if status == "restoring" => { expect restore(pc) == "restored" }
        :report_fault => { expect report_own_fault(pc).status() == 200 }
        :get_repaired => { expect repair(name).status() == 200 }
        else => {}
      }

      expect count_writes_containing("Uczeń jan") == writes_of_jan
    }
  })
}

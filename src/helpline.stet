// How the office takes households' phone calls. It goes by its own files, and a tablet only learns
// of a call from its next orders.
part of office

// `sites` say what each building asks of its worker, and are kept up to date for the planner.
fn Office.take_calls(edit self, calls: [Call], edit sites: List<Site>) -> List<Event> {
  var events = List<Event>()
  for call in calls {
    :answer(residents) = call.purpose else continue
    events.append(@take_answer(call.address, residents))
    sites[call.address.building] = site_of(@buildings[call.address.building], @ledger.today)
  }

  events
}

fn Office.take_answer(edit self, address: Address, residents: Size) -> List<Event> {
  edit case = @buildings[address.building].cases[address.unit]
  had_conflict = case.has_conflict()
  case.record_call(CallRecord { day: @ledger.today, outcome: :answered(residents) })

  var events: List<Event> = [:called(address, :answered(residents))]
  if case.has_conflict() and not had_conflict { events.push(:conflict(address)) }
  events
}

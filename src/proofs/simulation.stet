// The terms of the simulation's claims: what ties each tablet, and the messages on their way to and
// from it, to the office. The proofs know nothing of the order in which those messages arrive.
part of simulation

// The ledger backs every lease that the tablet has or may yet get, and the office never hears of a
// release that the tablet hasn't made.
spec fn is_accounted_for(station: Station, id: Int, ledger: Ledger) -> Bool {
  lease = station.tablet.lease
  lease.worker == id
    and ledger.backs(lease)
    and ledger.contacts[id].following <= lease.serial
    and (every parcel in station.uplink.parcels {
      parcel.message.worker == id and parcel.message.following <= lease.serial
    })
    and (every parcel in station.downlink.parcels {
      parcel.message.lease.worker == id and ledger.backs(parcel.message.lease)
    })
}

spec fn is_in_custody(caseload: Caseload, id: Int, ledger: Ledger) -> Bool {
  every address in caseload.addresses {
    address.building < ledger.custody.size and ledger.custody[address.building].worker() == id
  }
}

spec fn is_leased(caseload: Caseload, lease: Lease, ledger: Ledger) -> Bool {
  every address in caseload.addresses {
    ledger.is_live(lease) and lease.buildings.has(address.building)
  }
}

// The list has every address of the tablet's buildings that's still open in its files.
spec fn is_whole(caseload: Caseload, tablet: Tablet, today: Day) -> Bool {
  today > tablet.lease.expires or every address: Address {
    if tablet.lease.buildings.has(address.building)
        and tablet.files.get(address.building) is some(file)
        and is_open_in(file, address.unit) {
      caseload.addresses.has(address)
    }
  }
}

// Every live lease, on the tablet or on its way, comes with what was known at the assignment.
spec fn is_briefed(station: Station, office: Office) -> Bool {
  has_histories(station.tablet.files, station.tablet.lease, office)
    and every parcel in station.downlink.parcels {
      has_histories(parcel.message.files, parcel.message.lease, office)
    }
}

spec fn has_histories(files: Files, lease: Lease, office: Office) -> Bool {
  not office.ledger.is_live(lease)
    or every building in lease.buildings { has_history(files, building, office) }
}

spec fn has_history(files: Files, building: Size, office: Office) -> Bool {
  building < office.when_last_free.size
    and files.has(building)
    and file_continues(files[building], office.when_last_free[building].cases)
}

// A release never arrives ahead of a visit to its building.
spec fn releases_with_history(station: Station, id: Int, office: Office) -> Bool {
  ledger = office.ledger
  every visit in station.tablet.unacknowledged {
    building = visit.address.building
    (not ledger.releases(id, ledger.contacts[id].following, building)
        or is_on_file(office.buildings, visit))
      and every parcel in station.uplink.parcels {
        if ledger.releases(id, parcel.message.following, building) {
          parcel.message.visits.has(visit)
        }
      }
  }
}

// The tablet and its reports have only visits that were really made.
spec fn carries_only(station: Station, id: Int, made: [Visit]) -> Bool {
  (every visit in station.tablet.unacknowledged { visit.worker == id and made.has(visit) })
    and every parcel in station.uplink.parcels {
      every visit in parcel.message.visits { made.has(visit) }
    }
}

// The office has all of the tablet's visits from before any day that it acknowledges, since a
// report has all of them from before its date.
spec fn acknowledges_truly(station: Station, id: Int, office: Office) -> Bool {
  heard = office.ledger.contacts[id].heard
  visits = station.tablet.unacknowledged
  (every visit in visits {
    if visit.day < heard { is_on_file(office.buildings, visit) }
  })
    and (every parcel in station.uplink.parcels {
      every visit in visits {
        if visit.day < parcel.message.date { parcel.message.visits.has(visit) }
      }
    })
    and (every parcel in station.downlink.parcels { parcel.message.heard <= heard })
}

// No report has a later date than this, so none can seem to cover a visit that's made on this day.
spec fn are_dated_by(stations: [Station], ledger: Ledger, day: Int) -> Bool {
  every id, station in stations {
    ledger.contacts[id].heard <= day
      and every parcel in station.uplink.parcels { parcel.message.date <= day }
  }
}

// The office's files once it had taken a morning's calls. Orders sent since then have this serial
// or a higher one.
data Morning { first_serial: Serial, buildings: List<Building> }

spec fn is_told_of_calls(station: Station, mornings: [Morning], buildings: [Building]) -> Bool {
  has_calls(station.tablet.files, station.tablet.lease, mornings, buildings)
    and every parcel in station.downlink.parcels {
      has_calls(parcel.message.files, parcel.message.lease, mornings, buildings)
    }
}

// The lease's files have every call from before it was sent, and none that the office doesn't.
spec fn has_calls(files: Files, lease: Lease, mornings: [Morning], buildings: [Building]) -> Bool {
  every building in lease.buildings {
    building < buildings.size
      and files.has(building)
      and has_calls_of(buildings[building].cases, files[building])
      and every morning in mornings {
        if lease.serial >= morning.first_serial {
          building < morning.buildings.size
            and file_continues(files[building], morning.buildings[building].cases)
        }
      }
  }
}

// Nothing that was sent before a morning has to have its calls.
proof fn older_orders_still_do(
  station: Station,
  mornings: [Morning],
  earlier: [Building],
  morning: Morning,
) {
  require is_told_of_calls(station, mornings, earlier), all_continue(morning.buildings, earlier)
  require station.tablet.lease.serial < morning.first_serial
  require every parcel in station.downlink.parcels {
    parcel.message.lease.serial < morning.first_serial
  }

  claim is_told_of_calls(station, mornings + [morning], morning.buildings)
}

spec fn heeds_calls(addresses: [Address], tablet: Tablet, mornings: [Morning]) -> Bool {
  every address in addresses {
    every morning in mornings {
      if tablet.lease.serial >= morning.first_serial { heeds(tablet.files, address, morning) }
    }
  }
}

// The household hadn't phoned an answer by that morning, and the files have the appointment that it
// had then, or one that it has booked since.
spec fn heeds(files: Files, address: Address, morning: Morning) -> Bool {
  case = files.get(address.building)?.get(address.unit) else return false
  then = morning.buildings.get(address.building)?.cases.get(address.unit) else return false
  not then.has_phoned_answer() and case.is_up_to_date_with(then)
}

// A list is drawn up before the day's visits, which change no call.
proof fn list_heeds_calls(
  addresses: [Address],
  earlier: Tablet,
  tablet: Tablet,
  mornings: [Morning],
  buildings: [Building],
) {
  require has_calls(earlier.files, earlier.lease, mornings, buildings)
  require files_continue(tablet.files, earlier.files), tablet.lease == earlier.lease
  require every address in addresses {
    earlier.lease.buildings.has(address.building)
      and is_open_in(earlier.files[address.building], address.unit)
  }

  claim heeds_calls(addresses, tablet, mornings)

  prove every address in addresses {
    every morning in mornings {
      if tablet.lease.serial >= morning.first_serial { heeds(tablet.files, address, morning) }
    }
  } by {
    if tablet.lease.serial >= morning.first_serial {
      never_goes_back(
        tablet.files[address.building][address.unit],
        morning.buildings[address.building].cases[address.unit],
      )
    }
  }
}

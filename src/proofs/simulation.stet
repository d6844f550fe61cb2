// The terms of the simulation's claims: what ties each tablet, and the messages on their way to and
// from it, to the office. The proofs know nothing of the order in which those messages arrive.
part of simulation

// The ledger backs every lease that the tablet has or may yet get, and the office never hears of a
// release that the tablet hasn't made.
spec fn is_accounted_for(station: Station, id: Int, ledger: Ledger) -> Bool {
  lease = station.tablet.lease
  lease.worker == id
    and ledger.backs(lease)
    and ledger.contacts[id].following <= lease.serial
    and (every parcel in station.uplink.parcels {
      parcel.message.worker == id and parcel.message.following <= lease.serial
    })
    and (every parcel in station.downlink.parcels {
      parcel.message.lease.worker == id and ledger.backs(parcel.message.lease)
    })
}

spec fn is_in_custody(caseload: Caseload, id: Int, ledger: Ledger) -> Bool {
  every address in caseload.addresses {
    address.building < ledger.custody.size and ledger.custody[address.building].worker() == id
  }
}

spec fn is_leased(caseload: Caseload, lease: Lease, ledger: Ledger) -> Bool {
  every address in caseload.addresses {
    ledger.is_live(lease) and lease.buildings.has(address.building)
  }
}

// The list has every address of the tablet's buildings that's still open in its files.
spec fn is_whole(caseload: Caseload, tablet: Tablet, today: Day) -> Bool {
  today > tablet.lease.expires or every address: Address {
    if tablet.lease.buildings.has(address.building)
        and tablet.files.get(address.building) is some(file)
        and is_open_in(file, address.unit) {
      caseload.addresses.has(address)
    }
  }
}

// Every live lease, on the tablet or on its way, comes with what was handed over.
spec fn is_briefed(station: Station, office: Office) -> Bool {
  has_histories(station.tablet.files, station.tablet.lease, office)
    and every parcel in station.downlink.parcels {
      has_histories(parcel.message.files, parcel.message.lease, office)
    }
}

spec fn has_histories(files: Files, lease: Lease, office: Office) -> Bool {
  not office.ledger.is_live(lease)
    or every building in lease.buildings { has_history(files, building, office) }
}

spec fn has_history(files: Files, building: Size, office: Office) -> Bool {
  building < office.handed_over.size
    and files.has(building)
    and file_continues(files[building], office.handed_over[building].cases)
}

// A release never arrives ahead of a visit to its building.
spec fn releases_with_history(station: Station, id: Int, office: Office) -> Bool {
  ledger = office.ledger
  every visit in station.tablet.unacknowledged {
    building = visit.address.building
    (not ledger.releases(id, ledger.contacts[id].following, building)
        or is_on_file(office.buildings, visit))
      and every parcel in station.uplink.parcels {
        if ledger.releases(id, parcel.message.following, building) {
          parcel.message.visits.has(visit)
        }
      }
  }
}

// The tablet and its reports have only visits that were really made.
spec fn carries_only(station: Station, id: Int, made: [Visit]) -> Bool {
  (every visit in station.tablet.unacknowledged { visit.worker == id and made.has(visit) })
    and every parcel in station.uplink.parcels {
      every visit in parcel.message.visits { made.has(visit) }
    }
}

// The office has all of the tablet's visits from before any day that it acknowledges, since a
// report has all of them from before its date.
spec fn acknowledges_truly(station: Station, id: Int, office: Office) -> Bool {
  heard = office.ledger.contacts[id].heard
  visits = station.tablet.unacknowledged
  (every visit in visits {
    if visit.day < heard { is_on_file(office.buildings, visit) }
  })
    and (every parcel in station.uplink.parcels {
      every visit in visits {
        if visit.day < parcel.message.date { parcel.message.visits.has(visit) }
      }
    })
    and (every parcel in station.downlink.parcels { parcel.message.heard <= heard })
}

// No report has a later date than this, so none can seem to cover a visit that's made on this day.
spec fn are_dated_by(stations: [Station], ledger: Ledger, day: Int) -> Bool {
  every id, station in stations {
    ledger.contacts[id].heard <= day
      and every parcel in station.uplink.parcels { parcel.message.date <= day }
  }
}

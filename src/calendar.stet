// Deposits expire by the date at the store, and not by the date in UTC.
import system
import time
import zone

pub fn local_zone() -> zone.Zone { zone.local(system.time_zone()) }

pub fn today(local: zone.Zone) -> time.Date { local.to_local(Clock.now()).date }

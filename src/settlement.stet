// What has become of an invoice line's dispute. Late records go on changing a dispute after it's
// settled, so this is always worked out again from what the line is disputed for now.
import json { Json }
import sql { Row }
import ./money { Naira }

pub data Settlement is Json, Row {
  recovered: Naira,     // The carrier has credited it.
  written_off: Naira,   // We've given it up, and will pay it.
  open: Naira,          // Neither side has given way.
  overcredited: Naira,  // Credited beyond the dispute, so the carrier may ask for it back.
}

pub spec fn is_split(
  shares: Settlement,
  disputed: Naira,
  credits: Naira,
  write_offs: Naira,
) -> Bool {
  shares.recovered == min(credits, disputed)
    and shares.written_off == min(write_offs, max(disputed - credits, 0))
    and shares.open == max(disputed - credits - write_offs, 0)
    and shares.overcredited == max(credits - disputed, 0)
}

// Credits count first, so one that comes after a write-off takes its place.
pub fn split(disputed: Naira, credits: Naira, write_offs: Naira) -> Settlement {
  require disputed >= 0 and credits >= 0 and write_offs >= 0

  claim is_split(result, disputed, credits, write_offs)

  // No naira is lost or counted twice, whether it was disputed or credited.
  claim result.recovered + result.written_off + result.open == disputed
  claim result.recovered + result.overcredited == credits
  claim result.recovered >= 0 and result.written_off >= 0 and result.open >= 0
  claim result.overcredited >= 0

  // We never pay what the carrier has credited, or more than an admin gave up.
  claim result.written_off == 0 or result.written_off + credits <= disputed
  claim result.written_off <= write_offs

  recovered = min(credits, disputed)
  written_off = min(write_offs, disputed - recovered)
  Settlement {
    recovered,
    written_off,
    open: disputed - recovered - written_off,
    overcredited: credits - recovered,
  }
}

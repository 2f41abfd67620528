// This brings the public modules together, so that the claim in apiece.stet about the ways to the
// disk is checked against all of them. It also has a law that spans several calls.

import ./apiece
import ./device
import ./format/page { Kind }
import ./format/rows { Malformed, Rows }
import ./simulated
import ./tree/node

// Whatever rows are split among pages of any kind, reading those pages gives the same rows.
pub fn written_and_read(kind: Kind, source: Rows) -> Rows fails Malformed {
  claim succeeds and result.items() == source.items()
  claim never panics

  var read_back = Rows()
  portions = node.split(kind, source)
  for i, portion in portions {
    invariant read_back.items() == source.items()[..portions[..i].last()?.end else 0]

    page.decode(kind, page.encode(kind, source, portion), edit read_back)
  }

  read_back
}

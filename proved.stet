// This brings the public modules together, so that the claim in apiece.stet about the ways to the
// disk is checked against all of them.

import ./apiece
import ./device
import ./simulated

// Gathers the laws about the calls that a logger and a repairer make, so that they're all proved.
// Each subject has a file in laws/, and what only its proofs need is in laws/proofs/.

import ./laws/logging
import ./laws/replaying
import ./laws/rides
import ./laws/sags
import ./laws/surveys

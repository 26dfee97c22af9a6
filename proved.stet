// Brings the pub modules together, so that feed.stet's claim is checked against all of them.
import ./simulated
import ./source
import ./treewalk

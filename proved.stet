// Imports every public module, so that quickmount.stet's rules are proved for the whole library,
// and the proofs that no code imports.

import ./image_file
import ./journal/proofs/replay
import ./quickmount
import ./simulated

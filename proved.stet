// Imports every public module, so that quickmount.stet's rules are proved for the whole library.

import ./image_file
import ./quickmount
import ./simulated

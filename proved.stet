// Gathers the laws about several calls, which are in proofs/laws/. Users can't import them.
//
// This file has to stay at the top, or `stet add` would leave the laws out of a user's copy.

part proofs/laws/limits, proofs/laws/orders, proofs/laws/sets

import ./totals { Answer, Shelf, Totals, default_limit, no_limit }
import ./proofs/terms/essential { lists_every_essential }
import ./proofs/terms/fillable { size_is_fillable }
import ./proofs/terms/packings { Rival, cost_of, from_one_line, makes, qualifies }
import ./proofs/terms/set_needs { fits_if_product_does, is_over_limit }

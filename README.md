# boundary

Finds the edge between passing and failing settings across several ordered dials. See SPEC.md.

# Fish Toward the Rim

Repeats a motif across a hyperbolic disk, shrinking it toward the edge. See SPEC.md.

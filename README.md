# Cue page doublewrite buffer

A library that keeps a stage controller's lighting and motor cues, and a driver for it. SPEC.md
describes both.

# Wind Model Tap Layout
A full-screen terminal program for placing pressure taps on the unfolded faces of a model tower.

# Floodwater
Runs shallow water through a virtual street on a presenter's cues, for a renderer in C++.

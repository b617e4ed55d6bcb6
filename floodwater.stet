// Runs shallow water through a virtual street, for a renderer in C++.
